49258fee {"at":"2027-01-07T17:00:58.497","change":{"keep":{"id":1,"visit":{"vehicle":"AB1","customer":"","arrived":"2027-01-07T17:00:58.497","load":{"arrival":14000,"legs":[]}}}}}
d1db23ac {"at":"2027-01-07T17:00:58.498","change":{"keep":{"id":1,"visit":{"vehicle":"AB1","customer":"Acme","arrived":"2027-01-07T17:00:58.497","load":{"arrival":14000,"legs":[]}}}}}
1204a672 {"at":"2027-01-07T17:00:58.500","change":{"keep":{"id":1,"visit":{"vehicle":"AB1","customer":"Acme","arrived":"2027-01-07T17:00:58.497","load":{"arrival":14000,"legs":[{"tip":{"material":{"key":"c","name":"Concrete","bay":"Bay 3","per_tonne":42.50,"minimum":20.00,"surcharge_per_tonne":140.00},"is_contaminated":false,"trailer":0},"after":10000}]}}}}}
84c41070 {"at":"2027-01-07T17:00:58.500","change":{"close":{"draft":1,"ticket":{"number":1,"visit":{"vehicle":"AB1","customer":"Acme","arrived":"2027-01-07T17:00:58.497","load":{"arrival":14000,"legs":[{"tip":{"material":{"key":"c","name":"Concrete","bay":"Bay 3","per_tonne":42.50,"minimum":20.00,"surcharge_per_tonne":140.00},"is_contaminated":false,"trailer":0},"after":10000}]}},"left":"2027-01-07T17:00:58.500","charges":[{"material":{"key":"c","name":"Concrete","bay":"Bay 3","per_tonne":42.50,"minimum":20.00,"surcharge_per_tonne":140.00},"kg":4000,"contaminated_kg":0,"base":170.00,"surcharge":0.00}]},"empty_weight":{"vehicle":"AB1","kg":10000,"weighed_on":"2027-01-07","good_through":"2027-04-06","is_doubtful":false}}}}
d4d64217 {"at":"2027-01-07T17:00:58.904","change":{"keep":{"id":2,"visit":{"vehicle":"AB1","customer":"Acme","arrived":"2027-01-07T17:00:58.904","load":{"arrival":15000,"legs":[]}}}}}
8cf376ce {"at":"2027-01-07T17:00:58.906","change":{"keep":{"id":2,"visit":{"vehicle":"AB1","customer":"Acme","arrived":"2027-01-07T17:00:58.904","load":{"arrival":15000,"legs":[{"tip":{"material":{"key":"t","name":"Timber","bay":"Bay 2","per_tonne":95.00,"minimum":15.00,"surcharge_per_tonne":90.00,"usual_max_kg":6000},"is_contaminated":false,"trailer":0},"after":10000}]},"stored":{"vehicle":"AB1","kg":10000,"weighed_on":"2027-01-07","good_through":"2027-04-06","is_doubtful":false}}}}}
b3bb593d {"at":"2027-01-07T17:00:58.906","change":{"close":{"draft":2,"ticket":{"number":2,"visit":{"vehicle":"AB1","customer":"Acme","arrived":"2027-01-07T17:00:58.904","load":{"arrival":15000,"legs":[{"tip":{"material":{"key":"t","name":"Timber","bay":"Bay 2","per_tonne":95.00,"minimum":15.00,"surcharge_per_tonne":90.00,"usual_max_kg":6000},"is_contaminated":false,"trailer":0},"after":10000}]},"stored":{"vehicle":"AB1","kg":10000,"weighed_on":"2027-01-07","good_through":"2027-04-06","is_doubtful":false}},"left":"2027-01-07T17:00:58.906","charges":[{"material":{"key":"t","name":"Timber","bay":"Bay 2","per_tonne":95.00,"minimum":15.00,"surcharge_per_tonne":90.00,"usual_max_kg":6000},"kg":5000,"contaminated_kg":0,"base":475.00,"surcharge":0.00}]}}}}
8368ee99 {"at":"2027-01-07T17:00:59.309","change":{"keep":{"id":3,"visit":{"vehicle":"AB1","customer":"Acme","arrived":"2027-01-07T17:00:58.904","load":{"arrival":15000,"legs":[{"tip":{"material":{"key":"t","name":"Timber","bay":"Bay 2","per_tonne":95.00,"minimum":15.00,"surcharge_per_tonne":90.00,"usual_max_kg":6000},"is_contaminated":false,"trailer":0},"after":10000}]},"stored":{"vehicle":"AB1","kg":10000,"weighed_on":"2027-01-07","good_through":"2027-04-06","is_doubtful":false}},"corrects":2}}}
07e0b8f6 {"at":"2027-01-07T17:00:59.310","change":{"keep":{"id":3,"visit":{"vehicle":"AB1","customer":"Acme","arrived":"2027-01-07T17:00:58.904","load":{"arrival":15000,"legs":[{"tip":{"material":{"key":"t","name":"Timber","bay":"Bay 2","per_tonne":95.00,"minimum":15.00,"surcharge_per_tonne":90.00,"usual_max_kg":6000},"is_contaminated":true,"trailer":0},"after":10000}]},"stored":{"vehicle":"AB1","kg":10000,"weighed_on":"2027-01-07","good_through":"2027-04-06","is_doubtful":false}},"corrects":2}}}
6ebfbfe2 {"at":"2027-01-07T17:00:59.311","change":{"close":{"draft":3,"ticket":{"number":3,"visit":{"vehicle":"AB1","customer":"Acme","arrived":"2027-01-07T17:00:58.904","load":{"arrival":15000,"legs":[{"tip":{"material":{"key":"t","name":"Timber","bay":"Bay 2","per_tonne":95.00,"minimum":15.00,"surcharge_per_tonne":90.00,"usual_max_kg":6000},"is_contaminated":true,"trailer":0},"after":10000}]},"stored":{"vehicle":"AB1","kg":10000,"weighed_on":"2027-01-07","good_through":"2027-04-06","is_doubtful":false}},"left":"2027-01-07T17:00:58.906","charges":[{"material":{"key":"t","name":"Timber","bay":"Bay 2","per_tonne":95.00,"minimum":15.00,"surcharge_per_tonne":90.00,"usual_max_kg":6000},"kg":5000,"contaminated_kg":5000,"base":475.00,"surcharge":450.00}],"correction":{"original":2,"reason":"Dirty","at":"2027-01-07T17:00:59.311"}}}}}
208bda92 {"at":"2027-01-07T17:00:59.715","change":{"keep":{"id":4,"visit":{"vehicle":"AB1","customer":"Acme","arrived":"2027-01-07T17:00:59.715","load":{"arrival":15000,"legs":[]}}}}}
04addd91 {"at":"2027-01-07T17:00:59.716","change":{"keep":{"id":4,"visit":{"vehicle":"AB1","customer":"Acme","arrived":"2027-01-07T17:00:59.715","load":{"arrival":15000,"legs":[{"tip":{"material":{"key":"c","name":"Concrete","bay":"Bay 3","per_tonne":42.50,"minimum":20.00,"surcharge_per_tonne":140.00},"is_contaminated":false,"trailer":0},"after":9700}]}}}}}
0e8f3c2d {"at":"2027-01-07T17:00:59.717","change":{"close":{"draft":4,"ticket":{"number":4,"visit":{"vehicle":"AB1","customer":"Acme","arrived":"2027-01-07T17:00:59.715","load":{"arrival":15000,"legs":[{"tip":{"material":{"key":"c","name":"Concrete","bay":"Bay 3","per_tonne":42.50,"minimum":20.00,"surcharge_per_tonne":140.00},"is_contaminated":false,"trailer":0},"after":9700}]}},"left":"2027-01-07T17:00:59.717","charges":[{"material":{"key":"c","name":"Concrete","bay":"Bay 3","per_tonne":42.50,"minimum":20.00,"surcharge_per_tonne":140.00},"kg":5300,"contaminated_kg":0,"base":225.25,"surcharge":0.00}]},"empty_weight":{"vehicle":"AB1","kg":10000,"weighed_on":"2027-01-07","good_through":"2027-04-06","is_doubtful":true}}}}
61f75d64 {"at":"2027-01-07T17:01:00.147","change":{"store":{"vehicle":"CD2","kg":3000,"weighed_on":"2027-01-07","good_through":"2027-04-06","is_doubtful":false}}}
7687dbf6 {"at":"2027-01-07T17:01:00.551","change":{"keep":{"id":5,"visit":{"vehicle":"EF3","customer":"","arrived":"2027-01-07T17:01:00.551","load":{"arrival":5000,"legs":[]}}}}}
5d0baec8 {"at":"2027-01-07T17:01:00.552","change":{"discard":5}}
c4a20fd5 {"at":"2027-01-07T17:01:00.955","change":{"keep":{"id":6,"visit":{"vehicle":"CD2","customer":"","arrived":"2027-01-07T17:01:00.955","load":{"arrival":9000,"legs":[]}}}}}
a96c3587 {"at":"2027-01-07T17:01:00.956","change":{"keep":{"id":6,"visit":{"vehicle":"CD2","customer":"","arrived":"2027-01-07T17:01:00.955","load":{"arrival":9000,"legs":[{"tip":{"material":{"key":"t","name":"Timber","bay":"Bay 2","per_tonne":95.00,"minimum":15.00,"surcharge_per_tonne":90.00,"usual_max_kg":6000},"is_contaminated":false,"trailer":0},"after":5000}]}}}}}
822eae8a {"at":"2027-01-07T17:01:00.957","change":{"keep":{"id":6,"visit":{"vehicle":"CD2","customer":"","arrived":"2027-01-07T17:01:00.955","load":{"arrival":9000,"legs":[{"tip":{"material":{"key":"t","name":"Timber","bay":"Bay 2","per_tonne":95.00,"minimum":15.00,"surcharge_per_tonne":90.00,"usual_max_kg":6000},"is_contaminated":false,"trailer":2000},"after":5000}]}}}}}

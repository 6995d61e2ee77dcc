327fcd65 {"at":"2027-01-07T21:51:27.053","change":{"store":{"vehicle":"T1","kg":12000,"weighed_on":"2027-01-07","good_through":"2027-04-06","is_doubtful":false}}}
c805319a {"at":"2027-01-07T21:51:27.055","change":{"keep":{"id":1,"visit":{"vehicle":"T1","customer":"","arrived":"2027-01-07T21:51:27.055","load":{"arrival":18000,"legs":[]}},"chosen_way":"cash"}}}
45261c3d {"at":"2027-01-07T21:51:27.056","change":{"keep":{"id":1,"visit":{"vehicle":"T1","customer":"","arrived":"2027-01-07T21:51:27.055","load":{"arrival":18000,"legs":[{"tip":{"material":{"key":"g","name":"General waste","bay":"Bay 1","per_tonne":185.00,"minimum":25.00,"surcharge_per_tonne":90.00,"usual_max_kg":12000},"is_contaminated":false,"trailer":0},"after":9000}]}},"chosen_way":"cash"}}}
5cf37570 {"at":"2027-01-07T21:51:27.057","change":{"keep":{"id":1,"visit":{"vehicle":"T1","customer":"","arrived":"2027-01-07T21:51:27.055","load":{"arrival":18000,"legs":[{"tip":{"material":{"key":"g","name":"General waste","bay":"Bay 1","per_tonne":185.00,"minimum":25.00,"surcharge_per_tonne":90.00,"usual_max_kg":12000},"is_contaminated":false,"trailer":3000},"after":9000}]}},"chosen_way":"cash"}}}
08783a5c {"at":"2027-01-07T21:51:27.057","change":{"close":{"draft":1,"ticket":{"number":1,"visit":{"vehicle":"T1","customer":"","arrived":"2027-01-07T21:51:27.055","load":{"arrival":18000,"legs":[{"tip":{"material":{"key":"g","name":"General waste","bay":"Bay 1","per_tonne":185.00,"minimum":25.00,"surcharge_per_tonne":90.00,"usual_max_kg":12000},"is_contaminated":false,"trailer":3000},"after":9000}]}},"left":"2027-01-07T21:51:27.057","charges":[{"material":{"key":"g","name":"General waste","bay":"Bay 1","per_tonne":185.00,"minimum":25.00,"surcharge_per_tonne":90.00,"usual_max_kg":12000},"kg":6000,"contaminated_kg":0,"base":1110.00,"surcharge":0.00}],"way":"cash"}}}}
935f28e7 {"at":"2027-01-07T21:51:27.059","change":{"keep":{"id":2,"visit":{"vehicle":"T1","customer":"","arrived":"2027-01-07T21:51:27.059","load":{"arrival":15000,"legs":[]}},"chosen_way":"cash"}}}
bdd3713a {"at":"2027-01-07T21:51:27.059","change":{"keep":{"id":2,"visit":{"vehicle":"T1","customer":"","arrived":"2027-01-07T21:51:27.059","load":{"arrival":15000,"legs":[{"tip":{"material":{"key":"g","name":"General waste","bay":"Bay 1","per_tonne":185.00,"minimum":25.00,"surcharge_per_tonne":90.00,"usual_max_kg":12000},"is_contaminated":false,"trailer":0},"after":12000}]},"stored":{"vehicle":"T1","kg":12000,"weighed_on":"2027-01-07","good_through":"2027-04-06","is_doubtful":false}},"chosen_way":"cash"}}}
eb4d1ebd {"at":"2027-01-07T21:51:27.060","change":{"keep":{"id":2,"visit":{"vehicle":"T1","customer":"","arrived":"2027-01-07T21:51:27.059","load":{"arrival":15000,"legs":[{"tip":{"material":{"key":"g","name":"General waste","bay":"Bay 1","per_tonne":185.00,"minimum":25.00,"surcharge_per_tonne":90.00,"usual_max_kg":12000},"is_contaminated":false,"trailer":0},"after":12000}]},"stored":{"vehicle":"T1","kg":12000,"weighed_on":"2027-01-07","good_through":"2027-04-06","is_doubtful":false}},"chosen_way":{"account":"रम"}}}}
4363e8f6 {"at":"2027-01-07T21:51:27.060","change":{"close":{"draft":2,"ticket":{"number":2,"visit":{"vehicle":"T1","customer":"","arrived":"2027-01-07T21:51:27.059","load":{"arrival":15000,"legs":[{"tip":{"material":{"key":"g","name":"General waste","bay":"Bay 1","per_tonne":185.00,"minimum":25.00,"surcharge_per_tonne":90.00,"usual_max_kg":12000},"is_contaminated":false,"trailer":0},"after":12000}]},"stored":{"vehicle":"T1","kg":12000,"weighed_on":"2027-01-07","good_through":"2027-04-06","is_doubtful":false}},"left":"2027-01-07T21:51:27.060","charges":[{"material":{"key":"g","name":"General waste","bay":"Bay 1","per_tonne":185.00,"minimum":25.00,"surcharge_per_tonne":90.00,"usual_max_kg":12000},"kg":3000,"contaminated_kg":0,"base":555.00,"surcharge":0.00}],"way":{"account":"रम"}},"account_name":"Ram"}}}

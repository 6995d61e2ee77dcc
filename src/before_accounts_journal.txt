e84e5b49 {"at":"2027-01-07T20:09:41.769","change":{"keep":{"id":1,"visit":{"vehicle":"T1","customer":"","arrived":"2027-01-07T20:09:41.769","load":{"arrival":15000,"legs":[]}}}}}
278d4cee {"at":"2027-01-07T20:09:41.771","change":{"keep":{"id":1,"visit":{"vehicle":"T1","customer":"Acme","arrived":"2027-01-07T20:09:41.769","load":{"arrival":15000,"legs":[]}}}}}
f8d30f06 {"at":"2027-01-07T20:09:41.771","change":{"keep":{"id":1,"visit":{"vehicle":"T1","customer":"Acme","arrived":"2027-01-07T20:09:41.769","load":{"arrival":15000,"legs":[{"tip":{"material":{"key":"g","name":"General waste","bay":"Bay 1","per_tonne":185.00,"minimum":25.00,"surcharge_per_tonne":90.00,"usual_max_kg":12000},"is_contaminated":false,"trailer":0},"after":10000}]}}}}}
c38c259c {"at":"2027-01-07T20:09:41.772","change":{"close":{"draft":1,"ticket":{"number":1,"visit":{"vehicle":"T1","customer":"Acme","arrived":"2027-01-07T20:09:41.769","load":{"arrival":15000,"legs":[{"tip":{"material":{"key":"g","name":"General waste","bay":"Bay 1","per_tonne":185.00,"minimum":25.00,"surcharge_per_tonne":90.00,"usual_max_kg":12000},"is_contaminated":false,"trailer":0},"after":10000}]}},"left":"2027-01-07T20:09:41.772","charges":[{"material":{"key":"g","name":"General waste","bay":"Bay 1","per_tonne":185.00,"minimum":25.00,"surcharge_per_tonne":90.00,"usual_max_kg":12000},"kg":5000,"contaminated_kg":0,"base":925.00,"surcharge":0.00}]}}}}
bcbad2f5 {"at":"2027-01-07T20:09:42.074","change":{"keep":{"id":2,"visit":{"vehicle":"T2","customer":"","arrived":"2027-01-07T20:09:42.074","load":{"arrival":10000,"legs":[]}}}}}
de07321e {"at":"2027-01-07T20:09:42.076","change":{"keep":{"id":2,"visit":{"vehicle":"T2","customer":"","arrived":"2027-01-07T20:09:42.074","load":{"arrival":10000,"legs":[{"tip":{"material":{"key":"g","name":"General waste","bay":"Bay 1","per_tonne":185.00,"minimum":25.00,"surcharge_per_tonne":90.00,"usual_max_kg":12000},"is_contaminated":false,"trailer":0},"after":9000}]}}}}}
aa38a893 {"at":"2027-01-07T20:09:42.377","change":{"keep":{"id":3,"visit":{"vehicle":"T1","customer":"Acme","arrived":"2027-01-07T20:09:41.769","load":{"arrival":15000,"legs":[{"tip":{"material":{"key":"g","name":"General waste","bay":"Bay 1","per_tonne":185.00,"minimum":25.00,"surcharge_per_tonne":90.00,"usual_max_kg":12000},"is_contaminated":false,"trailer":0},"after":10000}]}},"corrects":1}}}
afec641e {"at":"2027-01-07T20:09:42.379","change":{"keep":{"id":3,"visit":{"vehicle":"T1","customer":"Acme","arrived":"2027-01-07T20:09:41.769","load":{"arrival":15000,"legs":[{"tip":{"material":{"key":"g","name":"General waste","bay":"Bay 1","per_tonne":185.00,"minimum":25.00,"surcharge_per_tonne":90.00,"usual_max_kg":12000},"is_contaminated":false,"trailer":0},"after":10200}]}},"corrects":1}}}

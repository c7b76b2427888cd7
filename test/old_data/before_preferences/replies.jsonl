{"name":"kim","advice":{"account":{"type_id":"first","name":"Standard account"},"identity":{"bring":{"kind_id":"06649969b6943877ecf617d8f3892727","ordinal":1,"name":"Passport","condition":"In date, from any country"}},"address":{"bring":{"kind_id":"06649969b6943a9f13e7c9ee7d4d0a1a","ordinal":1,"name":"Residence permit","condition":"In date, with your current address"}},"income":{"bring":{"kind_id":"06649969b69442e9630f29f393707020","ordinal":1,"name":"Payslip","condition":"From the last three months"}}},"others":[],"lists":{"letters":[{"number":1,"customer":"kim","clerk":"Admin","sent_at":"2027-01-09T01:58:46.691Z","advice":{"account":{"type_id":"first","name":"Standard account"},"identity":{"bring":{"kind_id":"06649969b6943877ecf617d8f3892727","ordinal":1,"name":"Passport","condition":"In date, from any country"}},"address":{"bring":{"kind_id":"06649969b6943a9f13e7c9ee7d4d0a1a","ordinal":1,"name":"Residence permit","condition":"In date, with your current address"}},"income":{"bring":{"kind_id":"06649969b69442e9630f29f393707020","ordinal":1,"name":"Payslip","condition":"From the last three months"}}},"own_names":[],"others":[],"note":""}],"is_out_of_date":false,"is_closed":false}}
{"name":"lee","advice":{"account":{"type_id":"first","name":"Standard account"},"identity":{"bring":{"kind_id":"06649969b6943877ecf617d8f3892727","ordinal":1,"name":"Passport","condition":"In date, from any country"}},"address":{"bring":{"kind_id":"06649969b6943a9f13e7c9ee7d4d0a1a","ordinal":1,"name":"Residence permit","condition":"In date, with your current address"}},"income":{"gap":[{"proof":"income","papers":[{"kind_id":"06649969b69442e9630f29f393707020","ordinal":1,"name":"Payslip","condition":"From the last three months"},{"kind_id":"06649969b69443160b6e6697645930a9","ordinal":1,"name":"Employment contract","condition":"Signed by you and your employer"},{"kind_id":"06649969b694441be47a346797dc6a97","ordinal":1,"name":"Bank statement","condition":"From the last three months"},{"kind_id":"06649969b69445e55ee729e5292bc469","ordinal":1,"name":"Benefits letter","condition":"From the last year"},{"kind_id":"06649969b6944638845f70618f08a046","ordinal":1,"name":"Scholarship letter","condition":"For this academic year"},{"kind_id":"06649969b6944707456de206bdd4dcf9","ordinal":1,"name":"Tax notice","condition":"From the last year"}],"moves":[]}]}},"others":[{"advice":{"account":{"type_id":"06649969b69448a494da510f2242d490","name":"Basic account"},"identity":{"bring":{"kind_id":"06649969b6943877ecf617d8f3892727","ordinal":1,"name":"Passport","condition":"In date, from any country"}},"address":{"bring":{"kind_id":"06649969b6943a9f13e7c9ee7d4d0a1a","ordinal":1,"name":"Residence permit","condition":"In date, with your current address"}},"income":"not_needed"},"own_names":[]}],"lists":{"letters":[{"number":1,"customer":"lee","clerk":"Admin","sent_at":"2027-01-09T01:58:46.734Z","advice":{"account":{"type_id":"first","name":"Standard account"},"identity":{"bring":{"kind_id":"06649969b6943877ecf617d8f3892727","ordinal":1,"name":"Passport","condition":"In date, from any country"}},"address":{"bring":{"kind_id":"06649969b6943a9f13e7c9ee7d4d0a1a","ordinal":1,"name":"Residence permit","condition":"In date, with your current address"}},"income":{"gap":[{"proof":"income","papers":[{"kind_id":"06649969b69442e9630f29f393707020","ordinal":1,"name":"Payslip","condition":"From the last three months"},{"kind_id":"06649969b69443160b6e6697645930a9","ordinal":1,"name":"Employment contract","condition":"Signed by you and your employer"},{"kind_id":"06649969b694441be47a346797dc6a97","ordinal":1,"name":"Bank statement","condition":"From the last three months"},{"kind_id":"06649969b69445e55ee729e5292bc469","ordinal":1,"name":"Benefits letter","condition":"From the last year"},{"kind_id":"06649969b6944638845f70618f08a046","ordinal":1,"name":"Scholarship letter","condition":"For this academic year"},{"kind_id":"06649969b6944707456de206bdd4dcf9","ordinal":1,"name":"Tax notice","condition":"From the last year"}],"moves":[]}]}},"own_names":[],"others":[{"advice":{"account":{"type_id":"06649969b69448a494da510f2242d490","name":"Basic account"},"identity":{"bring":{"kind_id":"06649969b6943877ecf617d8f3892727","ordinal":1,"name":"Passport","condition":"In date, from any country"}},"address":{"bring":{"kind_id":"06649969b6943a9f13e7c9ee7d4d0a1a","ordinal":1,"name":"Residence permit","condition":"In date, with your current address"}},"income":"not_needed"},"own_names":[]}],"note":""}],"is_out_of_date":false,"is_closed":false}}
{"name":"mo","advice":{"account":{"type_id":"06649969b69448a494da510f2242d490","name":"Basic account"},"identity":{"bring":{"kind_id":"06649969b6943877ecf617d8f3892727","ordinal":1,"name":"Passport","condition":"In date, from any country"}},"address":{"bring":{"kind_id":"06649969b6943a9f13e7c9ee7d4d0a1a","ordinal":1,"name":"Residence permit","condition":"In date, with your current address"}},"income":"not_needed"},"others":[],"lists":{"letters":[{"number":1,"customer":"mo","clerk":"Admin","sent_at":"2027-01-09T01:58:46.777Z","advice":{"account":{"type_id":"06649969b69448a494da510f2242d490","name":"Basic account"},"identity":{"bring":{"kind_id":"06649969b6943877ecf617d8f3892727","ordinal":1,"name":"Passport","condition":"In date, from any country"}},"address":{"bring":{"kind_id":"06649969b6943a9f13e7c9ee7d4d0a1a","ordinal":1,"name":"Residence permit","condition":"In date, with your current address"}},"income":"not_needed"},"own_names":[],"others":[],"note":""}],"is_out_of_date":false,"is_closed":false}}
{"name":"ned","advice":{"account":{"type_id":"first","name":"Standard account"},"identity":{"bring":{"kind_id":"06649969b6944638845f70618f08a046","ordinal":1,"name":"Scholarship letter","condition":"For this academic year"}},"address":{"bring":{"kind_id":"06649969b6943c1d001f7375299abc5f","ordinal":1,"name":"Refugee travel document","condition":"In date"}},"income":{"gap":[{"proof":"income","papers":[{"kind_id":"06649969b69442e9630f29f393707020","ordinal":1,"name":"Payslip","condition":"From the last three months"},{"kind_id":"06649969b69443160b6e6697645930a9","ordinal":1,"name":"Employment contract","condition":"Signed by you and your employer"},{"kind_id":"06649969b694441be47a346797dc6a97","ordinal":1,"name":"Bank statement","condition":"From the last three months"},{"kind_id":"06649969b69445e55ee729e5292bc469","ordinal":1,"name":"Benefits letter","condition":"From the last year"},{"kind_id":"06649969b6944707456de206bdd4dcf9","ordinal":1,"name":"Tax notice","condition":"From the last year"}],"moves":[]},{"proof":"identity","papers":[{"kind_id":"06649969b6943877ecf617d8f3892727","ordinal":1,"name":"Passport","condition":"In date, from any country"},{"kind_id":"06649969b69439135ef8dd56f28d17db","ordinal":1,"name":"National ID card","condition":"In date, with a photo"},{"kind_id":"06649969b6943a9f13e7c9ee7d4d0a1a","ordinal":1,"name":"Residence permit","condition":"In date, with your current address"},{"kind_id":"06649969b6943b70071cf004c00d51fd","ordinal":1,"name":"Driving license","condition":"In date, with your current address"}],"moves":[{"to":"income","name":"Scholarship letter"}]},{"proof":"address","papers":[{"kind_id":"06649969b6943efa865606edf67721fc","ordinal":1,"name":"Tenancy agreement","condition":"Signed, and still running"},{"kind_id":"06649969b6943f998c20b2a3c0f6d54d","ordinal":1,"name":"Utility bill","condition":"From the last three months"},{"kind_id":"06649969b694406f83b6d497ee51a11a","ordinal":1,"name":"Letter from a hostel or shelter","condition":"On its own letterhead"}],"moves":[{"to":"identity","name":"Refugee travel document"},{"to":"income","name":"Scholarship letter"}]}]}},"others":[],"lists":{"letters":[{"number":1,"customer":"ned","clerk":"Admin","sent_at":"2027-01-09T01:58:46.817Z","advice":{"account":{"type_id":"first","name":"Standard account"},"identity":{"bring":{"kind_id":"06649969b6943c1d001f7375299abc5f","ordinal":1,"name":"Refugee travel document","condition":"In date"}},"address":{"gap":[{"proof":"address","papers":[{"kind_id":"06649969b6943a9f13e7c9ee7d4d0a1a","ordinal":1,"name":"Residence permit","condition":"In date, with your current address"},{"kind_id":"06649969b6943b70071cf004c00d51fd","ordinal":1,"name":"Driving license","condition":"In date, with your current address"},{"kind_id":"06649969b6943efa865606edf67721fc","ordinal":1,"name":"Tenancy agreement","condition":"Signed, and still running"},{"kind_id":"06649969b6943f998c20b2a3c0f6d54d","ordinal":1,"name":"Utility bill","condition":"From the last three months"},{"kind_id":"06649969b694406f83b6d497ee51a11a","ordinal":1,"name":"Letter from a hostel or shelter","condition":"On its own letterhead"},{"kind_id":"06649969b69443160b6e6697645930a9","ordinal":1,"name":"Employment contract","condition":"Signed by you and your employer"},{"kind_id":"06649969b694441be47a346797dc6a97","ordinal":1,"name":"Bank statement","condition":"From the last three months"},{"kind_id":"06649969b69445e55ee729e5292bc469","ordinal":1,"name":"Benefits letter","condition":"From the last year"},{"kind_id":"06649969b6944707456de206bdd4dcf9","ordinal":1,"name":"Tax notice","condition":"From the last year"}],"moves":[]}]},"income":{"bring":{"kind_id":"06649969b6944638845f70618f08a046","ordinal":1,"name":"Scholarship letter","condition":"For this academic year"}}},"own_names":[],"others":[],"note":""}],"is_out_of_date":true,"is_closed":false}}

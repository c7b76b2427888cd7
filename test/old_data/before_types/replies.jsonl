{"name":"gus","advice":{"identity":{"bring":{"kind_id":"066498d880b0981b4b4e13f6019d37e4","ordinal":1,"name":"Passport","condition":"In date, from any country"}},"address":{"bring":{"kind_id":"066498d880b09fb6e911d3d4a5cc0ef4","ordinal":1,"name":"Utility bill","condition":"From the last three months"}},"income":{"gap":[{"proof":"income","papers":[{"kind_id":"066498d880b0a2b1af0b4f4fa25907f2","ordinal":1,"name":"Payslip","condition":"From the last three months"},{"kind_id":"066498d880b0a3cdac438b3424fb1287","ordinal":1,"name":"Employment contract","condition":"Signed by you and your employer"},{"kind_id":"066498d880b0a4a6c6d67bd07aa58dcd","ordinal":1,"name":"Bank statement","condition":"From the last three months"},{"kind_id":"066498d880b0a508ee9ede8fd67699d2","ordinal":1,"name":"Benefits letter","condition":"From the last year"},{"kind_id":"066498d880b0a6d41963796dedc4cae6","ordinal":1,"name":"Scholarship letter","condition":"For this academic year"},{"kind_id":"066498d880b0a7715ab81c1c41374067","ordinal":1,"name":"Tax notice","condition":"From the last year"}],"moves":[]}]}},"lists":{"letters":[{"number":1,"customer":"gus","clerk":"Admin","sent_at":"2027-01-09T01:18:10.504Z","advice":{"identity":{"bring":{"kind_id":"066498d880b0981b4b4e13f6019d37e4","ordinal":1,"name":"Passport","condition":"In date, from any country"}},"address":{"bring":{"kind_id":"066498d880b09fb6e911d3d4a5cc0ef4","ordinal":1,"name":"Utility bill","condition":"From the last three months"}},"income":{"gap":[{"proof":"income","papers":[{"kind_id":"066498d880b0a2b1af0b4f4fa25907f2","ordinal":1,"name":"Payslip","condition":"From the last three months"},{"kind_id":"066498d880b0a3cdac438b3424fb1287","ordinal":1,"name":"Employment contract","condition":"Signed by you and your employer"},{"kind_id":"066498d880b0a4a6c6d67bd07aa58dcd","ordinal":1,"name":"Bank statement","condition":"From the last three months"},{"kind_id":"066498d880b0a508ee9ede8fd67699d2","ordinal":1,"name":"Benefits letter","condition":"From the last year"},{"kind_id":"066498d880b0a6d41963796dedc4cae6","ordinal":1,"name":"Scholarship letter","condition":"For this academic year"},{"kind_id":"066498d880b0a7715ab81c1c41374067","ordinal":1,"name":"Tax notice","condition":"From the last year"}],"moves":[]}]}},"own_names":[],"note":""}],"is_out_of_date":false,"is_closed":false}}
{"name":"hal","advice":{"identity":{"bring":{"kind_id":"066498d880b0981b4b4e13f6019d37e4","ordinal":1,"name":"Passport","condition":"In date, from any country"}},"address":{"bring":{"kind_id":"066498d880b0a4a6c6d67bd07aa58dcd","ordinal":1,"name":"Bank statement","condition":"From the last three months"}},"income":{"bring":{"kind_id":"066498d880b0a4a6c6d67bd07aa58dcd","ordinal":2,"name":"Bank statement","condition":"From the last three months"}}},"lists":{"letters":[{"number":1,"customer":"hal","clerk":"Admin","sent_at":"2027-01-09T01:18:10.509Z","advice":{"identity":{"bring":{"kind_id":"066498d880b0981b4b4e13f6019d37e4","ordinal":1,"name":"Passport","condition":"In date, from any country"}},"address":{"bring":{"kind_id":"066498d880b0a4a6c6d67bd07aa58dcd","ordinal":1,"name":"Bank statement","condition":"From the last three months"}},"income":{"bring":{"kind_id":"066498d880b0a4a6c6d67bd07aa58dcd","ordinal":2,"name":"Bank statement","condition":"From the last three months"}}},"own_names":[],"note":""}],"is_out_of_date":false,"is_closed":false}}
{"name":"ivy","advice":{"identity":{"bring":{"kind_id":"066498d880b0981b4b4e13f6019d37e4","ordinal":1,"name":"Passport","condition":"In date, from any country"}},"address":{"gap":[{"proof":"address","papers":[{"kind_id":"066498d880b09a13ba5fb66927d00d52","ordinal":1,"name":"Residence permit","condition":"In date, with your current address"},{"kind_id":"066498d880b09b2158fe55b9bf48d7ed","ordinal":1,"name":"Driving license","condition":"In date, with your current address"},{"kind_id":"066498d880b09e033018d2bb560a670a","ordinal":1,"name":"Tenancy agreement","condition":"Signed, and still running"},{"kind_id":"066498d880b09fb6e911d3d4a5cc0ef4","ordinal":1,"name":"Utility bill","condition":"From the last three months"},{"kind_id":"066498d880b0a081686bac1641da8c8a","ordinal":1,"name":"Letter from a hostel or shelter","condition":"On its own letterhead"},{"kind_id":"066498d880b0a3cdac438b3424fb1287","ordinal":1,"name":"Employment contract","condition":"Signed by you and your employer"},{"kind_id":"066498d880b0a4a6c6d67bd07aa58dcd","ordinal":1,"name":"Bank statement","condition":"From the last three months"},{"kind_id":"066498d880b0a508ee9ede8fd67699d2","ordinal":1,"name":"Benefits letter","condition":"From the last year"},{"kind_id":"066498d880b0a7715ab81c1c41374067","ordinal":1,"name":"Tax notice","condition":"From the last year"}],"moves":[]}]},"income":{"gap":[{"proof":"income","papers":[{"kind_id":"066498d880b0a2b1af0b4f4fa25907f2","ordinal":1,"name":"Payslip","condition":"From the last three months"},{"kind_id":"066498d880b0a3cdac438b3424fb1287","ordinal":1,"name":"Employment contract","condition":"Signed by you and your employer"},{"kind_id":"066498d880b0a4a6c6d67bd07aa58dcd","ordinal":1,"name":"Bank statement","condition":"From the last three months"},{"kind_id":"066498d880b0a508ee9ede8fd67699d2","ordinal":1,"name":"Benefits letter","condition":"From the last year"},{"kind_id":"066498d880b0a6d41963796dedc4cae6","ordinal":1,"name":"Scholarship letter","condition":"For this academic year"},{"kind_id":"066498d880b0a7715ab81c1c41374067","ordinal":1,"name":"Tax notice","condition":"From the last year"}],"moves":[]}]}},"lists":{"letters":[{"number":1,"customer":"ivy","clerk":"Admin","sent_at":"2027-01-09T01:18:10.513Z","advice":{"identity":{"bring":{"kind_id":"066498d880b0981b4b4e13f6019d37e4","ordinal":1,"name":"Passport","condition":"In date, from any country"}},"address":{"gap":[{"proof":"address","papers":[{"kind_id":"066498d880b09a13ba5fb66927d00d52","ordinal":1,"name":"Residence permit","condition":"In date, with your current address"},{"kind_id":"066498d880b09b2158fe55b9bf48d7ed","ordinal":1,"name":"Driving license","condition":"In date, with your current address"},{"kind_id":"066498d880b09e033018d2bb560a670a","ordinal":1,"name":"Tenancy agreement","condition":"Signed, and still running"},{"kind_id":"066498d880b09fb6e911d3d4a5cc0ef4","ordinal":1,"name":"Utility bill","condition":"From the last three months"},{"kind_id":"066498d880b0a081686bac1641da8c8a","ordinal":1,"name":"Letter from a hostel or shelter","condition":"On its own letterhead"},{"kind_id":"066498d880b0a3cdac438b3424fb1287","ordinal":1,"name":"Employment contract","condition":"Signed by you and your employer"},{"kind_id":"066498d880b0a4a6c6d67bd07aa58dcd","ordinal":1,"name":"Bank statement","condition":"From the last three months"},{"kind_id":"066498d880b0a508ee9ede8fd67699d2","ordinal":1,"name":"Benefits letter","condition":"From the last year"},{"kind_id":"066498d880b0a7715ab81c1c41374067","ordinal":1,"name":"Tax notice","condition":"From the last year"}],"moves":[]}]},"income":{"gap":[{"proof":"income","papers":[{"kind_id":"066498d880b0a2b1af0b4f4fa25907f2","ordinal":1,"name":"Payslip","condition":"From the last three months"},{"kind_id":"066498d880b0a3cdac438b3424fb1287","ordinal":1,"name":"Employment contract","condition":"Signed by you and your employer"},{"kind_id":"066498d880b0a4a6c6d67bd07aa58dcd","ordinal":1,"name":"Bank statement","condition":"From the last three months"},{"kind_id":"066498d880b0a508ee9ede8fd67699d2","ordinal":1,"name":"Benefits letter","condition":"From the last year"},{"kind_id":"066498d880b0a6d41963796dedc4cae6","ordinal":1,"name":"Scholarship letter","condition":"For this academic year"},{"kind_id":"066498d880b0a7715ab81c1c41374067","ordinal":1,"name":"Tax notice","condition":"From the last year"}],"moves":[]}]}},"own_names":[],"note":""}],"is_out_of_date":false,"is_closed":false}}
{"name":"jo","advice":{"identity":{"bring":{"kind_id":"066498d880b0981b4b4e13f6019d37e4","ordinal":1,"name":"Passport","condition":"In date, from any country"}},"address":{"bring":{"kind_id":"066498d880b09e033018d2bb560a670a","ordinal":1,"name":"Tenancy agreement","condition":"Signed, and still running"}},"income":{"gap":[{"proof":"income","papers":[{"kind_id":"066498d880b0a2b1af0b4f4fa25907f2","ordinal":1,"name":"Payslip","condition":"From the last three months"},{"kind_id":"066498d880b0a3cdac438b3424fb1287","ordinal":1,"name":"Employment contract","condition":"Signed by you and your employer"},{"kind_id":"066498d880b0a4a6c6d67bd07aa58dcd","ordinal":1,"name":"Bank statement","condition":"From the last three months"},{"kind_id":"066498d880b0a508ee9ede8fd67699d2","ordinal":1,"name":"Benefits letter","condition":"From the last year"},{"kind_id":"066498d880b0a6d41963796dedc4cae6","ordinal":1,"name":"Scholarship letter","condition":"For this academic year"},{"kind_id":"066498d880b0a7715ab81c1c41374067","ordinal":1,"name":"Tax notice","condition":"From the last year"}],"moves":[]}]}},"lists":{"letters":[{"number":1,"customer":"jo","clerk":"Admin","sent_at":"2027-01-09T01:18:10.518Z","advice":{"identity":{"bring":{"kind_id":"066498d880b0981b4b4e13f6019d37e4","ordinal":1,"name":"Passport","condition":"In date, from any country"}},"address":{"bring":{"kind_id":"066498d880b09e033018d2bb560a670a","ordinal":1,"name":"Tenancy agreement","condition":"Signed, and still running"}},"income":{"bring":{"kind_id":"066498d880b0a2b1af0b4f4fa25907f2","ordinal":1,"name":"Payslip","condition":"From the last three months"}}},"own_names":[],"note":""}],"is_out_of_date":true,"is_closed":false}}

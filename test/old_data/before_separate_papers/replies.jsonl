{"name":"ann","advice":{"identity":{"bring":{"kind_id":"066497ad6d2ec87dc8b767a755dfbc38","name":"Passport","condition":"In date, from any country"}},"address":{"bring":{"kind_id":"066497ad6d2ed40ba54c1381d7103d04","name":"Bank statement","condition":"From the last three months"}},"income":{"gap":[{"proof":"income","papers":[{"kind_id":"066497ad6d2ed2902f529d7eb9c9bcb6","name":"Payslip","condition":"From the last three months"},{"kind_id":"066497ad6d2ed3c8868e50fbeccc9820","name":"Employment contract","condition":"Signed by you and your employer"},{"kind_id":"066497ad6d2ed51e1f94694b3220f5c9","name":"Benefits letter","condition":"From the last year"},{"kind_id":"066497ad6d2ed6ecc6d0534a58dc5320","name":"Scholarship letter","condition":"For this academic year"},{"kind_id":"066497ad6d2ed73c5e7f4515f2661039","name":"Tax notice","condition":"From the last year"}],"moves":[]},{"proof":"address","papers":[{"kind_id":"066497ad6d2eca0b70112c437d754c9a","name":"Residence permit","condition":"In date, with your current address"},{"kind_id":"066497ad6d2ecb352ad011cc1aba1b26","name":"Driving license","condition":"In date, with your current address"},{"kind_id":"066497ad6d2ece3f400ac7a144a8cc51","name":"Tenancy agreement","condition":"Signed, and still running"},{"kind_id":"066497ad6d2ecfb08067234d679a4081","name":"Utility bill","condition":"From last month"},{"kind_id":"066497ad6d2ed0dc5a2db5c9e25f4044","name":"Letter from a hostel or shelter","condition":"On its own letterhead"}],"moves":[{"to":"income","name":"Bank statement"}]}]}},"lists":{"letters":[{"number":1,"customer":"ann","clerk":"Admin","sent_at":"2027-01-08T23:54:32.937Z","advice":{"identity":{"bring":{"kind_id":"066497ad6d2ec87dc8b767a755dfbc38","name":"Passport","condition":"In date, from any country"}},"address":{"bring":{"kind_id":"066497ad6d2ed40ba54c1381d7103d04","name":"Bank statement","condition":"From the last three months"}},"income":{"gap":[{"proof":"income","papers":[{"kind_id":"066497ad6d2ed2902f529d7eb9c9bcb6","name":"Payslip","condition":"From the last three months"},{"kind_id":"066497ad6d2ed3c8868e50fbeccc9820","name":"Employment contract","condition":"Signed by you and your employer"},{"kind_id":"066497ad6d2ed51e1f94694b3220f5c9","name":"Benefits letter","condition":"From the last year"},{"kind_id":"066497ad6d2ed6ecc6d0534a58dc5320","name":"Scholarship letter","condition":"For this academic year"},{"kind_id":"066497ad6d2ed73c5e7f4515f2661039","name":"Tax notice","condition":"From the last year"}],"moves":[]},{"proof":"address","papers":[{"kind_id":"066497ad6d2eca0b70112c437d754c9a","name":"Residence permit","condition":"In date, with your current address"},{"kind_id":"066497ad6d2ecb352ad011cc1aba1b26","name":"Driving license","condition":"In date, with your current address"},{"kind_id":"066497ad6d2ece3f400ac7a144a8cc51","name":"Tenancy agreement","condition":"Signed, and still running"},{"kind_id":"066497ad6d2ecfb08067234d679a4081","name":"Utility bill","condition":"From last month"},{"kind_id":"066497ad6d2ed0dc5a2db5c9e25f4044","name":"Letter from a hostel or shelter","condition":"On its own letterhead"}],"moves":[{"to":"income","name":"Bank statement"}]}]}},"own_names":[],"note":"Welcome."}],"is_out_of_date":false,"is_closed":false}}
{"name":"cy","advice":{"identity":{"bring":{"kind_id":"066497ad6d2ec87dc8b767a755dfbc38","name":"Passport","condition":"In date, from any country"}},"address":{"bring":{"kind_id":"066497ad6d2ed51e1f94694b3220f5c9","name":"Benefits letter","condition":"From the last year"}},"income":{"gap":[{"proof":"income","papers":[{"kind_id":"066497ad6d2ed2902f529d7eb9c9bcb6","name":"Payslip","condition":"From the last three months"},{"kind_id":"066497ad6d2ed3c8868e50fbeccc9820","name":"Employment contract","condition":"Signed by you and your employer"},{"kind_id":"066497ad6d2ed40ba54c1381d7103d04","name":"Bank statement","condition":"From the last three months"},{"kind_id":"066497ad6d2ed6ecc6d0534a58dc5320","name":"Scholarship letter","condition":"For this academic year"},{"kind_id":"066497ad6d2ed73c5e7f4515f2661039","name":"Tax notice","condition":"From the last year"}],"moves":[]},{"proof":"address","papers":[{"kind_id":"066497ad6d2eca0b70112c437d754c9a","name":"Residence permit","condition":"In date, with your current address"},{"kind_id":"066497ad6d2ecb352ad011cc1aba1b26","name":"Driving license","condition":"In date, with your current address"},{"kind_id":"066497ad6d2ece3f400ac7a144a8cc51","name":"Tenancy agreement","condition":"Signed, and still running"},{"kind_id":"066497ad6d2ecfb08067234d679a4081","name":"Utility bill","condition":"From last month"},{"kind_id":"066497ad6d2ed0dc5a2db5c9e25f4044","name":"Letter from a hostel or shelter","condition":"On its own letterhead"}],"moves":[{"to":"income","name":"Benefits letter"}]}]}},"lists":{"letters":[{"number":1,"customer":"cy","clerk":"Admin","sent_at":"2027-01-08T23:54:32.946Z","advice":{"identity":{"bring":{"kind_id":"066497ad6d2ec87dc8b767a755dfbc38","name":"Passport","condition":"In date, from any country"}},"address":{"bring":{"kind_id":"066497ad6d2ed51e1f94694b3220f5c9","name":"Benefits letter","condition":"From the last year"}},"income":{"gap":[{"proof":"income","papers":[{"kind_id":"066497ad6d2ed2902f529d7eb9c9bcb6","name":"Payslip","condition":"From the last three months"},{"kind_id":"066497ad6d2ed3c8868e50fbeccc9820","name":"Employment contract","condition":"Signed by you and your employer"},{"kind_id":"066497ad6d2ed40ba54c1381d7103d04","name":"Bank statement","condition":"From the last three months"},{"kind_id":"066497ad6d2ed6ecc6d0534a58dc5320","name":"Scholarship letter","condition":"For this academic year"},{"kind_id":"066497ad6d2ed73c5e7f4515f2661039","name":"Tax notice","condition":"From the last year"}],"moves":[]},{"proof":"address","papers":[{"kind_id":"066497ad6d2eca0b70112c437d754c9a","name":"Residence permit","condition":"In date, with your current address"},{"kind_id":"066497ad6d2ecb352ad011cc1aba1b26","name":"Driving license","condition":"In date, with your current address"},{"kind_id":"066497ad6d2ece3f400ac7a144a8cc51","name":"Tenancy agreement","condition":"Signed, and still running"},{"kind_id":"066497ad6d2ecfb08067234d679a4081","name":"Utility bill","condition":"From last month"},{"kind_id":"066497ad6d2ed0dc5a2db5c9e25f4044","name":"Letter from a hostel or shelter","condition":"On its own letterhead"}],"moves":[{"to":"income","name":"Benefits letter"}]}]}},"own_names":[{"kind_id":"066497ad6d2ed51e1f94694b3220f5c9","title":"Housing benefit letter"},{"kind_id":"066497ad6d2ed51e1f94694b3220f5c9","title":"Child benefit letter"}],"note":"Welcome."}],"is_out_of_date":false,"is_closed":false}}
{"name":"gus","advice":{"identity":{"bring":{"kind_id":"066497ad6d2ec87dc8b767a755dfbc38","name":"Passport","condition":"In date, from any country"}},"address":{"bring":{"kind_id":"066497ad6d2ecfb08067234d679a4081","name":"Utility bill","condition":"From last month"}},"income":{"bring":{"kind_id":"066497ad6d2ed2902f529d7eb9c9bcb6","name":"Payslip","condition":"From the last three months"}}},"lists":{"letters":[{"number":1,"customer":"gus","clerk":"Admin","sent_at":"2027-01-08T23:54:32.921Z","advice":{"identity":{"bring":{"kind_id":"066497ad6d2ec87dc8b767a755dfbc38","name":"Passport","condition":"In date, from any country"}},"address":{"bring":{"kind_id":"066497ad6d2ecfb08067234d679a4081","name":"Utility bill","condition":"From the last three months"}},"income":{"bring":{"kind_id":"066497ad6d2ed2902f529d7eb9c9bcb6","name":"Payslip","condition":"From the last three months"}}},"own_names":[],"note":"Welcome."}],"is_out_of_date":true,"is_closed":false}}

{"name":"ola","advice":{"account":{"type_id":"first","name":"Standard account"},"identity":{"bring":{"kind_id":"06649b4adedd20d08d9e8cb0b5a4d74f","ordinal":1,"name":"Passport","condition":"In date, from any country"}},"address":{"gap":[{"proof":"address","papers":[{"kind_id":"06649b4adedd2244f94783698385f9ca","ordinal":1,"name":"Residence permit","condition":"In date, with your current address"},{"kind_id":"06649b4adedd23e2a552eb337de74a53","ordinal":1,"name":"Driving license","condition":"In date, with your current address"},{"kind_id":"06649b4adedd2671ad24712b0134365a","ordinal":1,"name":"Tenancy agreement","condition":"Signed, and still running"},{"kind_id":"06649b4adedd27696959ff82baad8a5f","ordinal":1,"name":"Utility bill","condition":"From the last three months"},{"kind_id":"06649b4adedd28a6e023f73626bbd381","ordinal":1,"name":"Letter from a hostel or shelter","condition":"On its own letterhead"},{"kind_id":"06649b4adedd2b5db878b2d6700bff11","ordinal":1,"name":"Employment contract","condition":"Signed by you and your employer"},{"kind_id":"06649b4adedd2cab8d992953e0b2951f","ordinal":1,"name":"Bank statement","condition":"From the last three months"},{"kind_id":"06649b4adedd2da5e9a6a77694f73599","ordinal":1,"name":"Benefits letter","condition":"From the last year"},{"kind_id":"06649b4adedd2f21c525a5d29330202b","ordinal":1,"name":"Tax notice","condition":"From the last year"}],"moves":[]}]},"income":{"gap":[{"proof":"income","papers":[{"kind_id":"06649b4adedd2abf874efd9220d51d60","ordinal":1,"name":"Payslip","condition":"From the last three months"},{"kind_id":"06649b4adedd2b5db878b2d6700bff11","ordinal":1,"name":"Employment contract","condition":"Signed by you and your employer"},{"kind_id":"06649b4adedd2cab8d992953e0b2951f","ordinal":1,"name":"Bank statement","condition":"From the last three months"},{"kind_id":"06649b4adedd2da5e9a6a77694f73599","ordinal":1,"name":"Benefits letter","condition":"From the last year"},{"kind_id":"06649b4adedd2e79e2814c41311df81e","ordinal":1,"name":"Scholarship letter","condition":"For this academic year"},{"kind_id":"06649b4adedd2f21c525a5d29330202b","ordinal":1,"name":"Tax notice","condition":"From the last year"}],"moves":[]}]}},"lists":{"letters":[{"number":1,"customer":"ola","clerk":"Admin","sent_at":"2027-01-09T04:13:19.164Z","advice":{"account":{"type_id":"first","name":"Standard account"},"identity":{"bring":{"kind_id":"06649b4adedd20d08d9e8cb0b5a4d74f","ordinal":1,"name":"Passport","condition":"In date, from any country"}},"address":{"gap":[{"proof":"address","papers":[{"kind_id":"06649b4adedd2244f94783698385f9ca","ordinal":1,"name":"Residence permit","condition":"In date, with your current address"},{"kind_id":"06649b4adedd23e2a552eb337de74a53","ordinal":1,"name":"Driving license","condition":"In date, with your current address"},{"kind_id":"06649b4adedd2671ad24712b0134365a","ordinal":1,"name":"Tenancy agreement","condition":"Signed, and still running"},{"kind_id":"06649b4adedd27696959ff82baad8a5f","ordinal":1,"name":"Utility bill","condition":"From the last three months"},{"kind_id":"06649b4adedd28a6e023f73626bbd381","ordinal":1,"name":"Letter from a hostel or shelter","condition":"On its own letterhead"},{"kind_id":"06649b4adedd2b5db878b2d6700bff11","ordinal":1,"name":"Employment contract","condition":"Signed by you and your employer"},{"kind_id":"06649b4adedd2cab8d992953e0b2951f","ordinal":1,"name":"Bank statement","condition":"From the last three months"},{"kind_id":"06649b4adedd2da5e9a6a77694f73599","ordinal":1,"name":"Benefits letter","condition":"From the last year"},{"kind_id":"06649b4adedd2f21c525a5d29330202b","ordinal":1,"name":"Tax notice","condition":"From the last year"}],"moves":[]}]},"income":{"gap":[{"proof":"income","papers":[{"kind_id":"06649b4adedd2abf874efd9220d51d60","ordinal":1,"name":"Payslip","condition":"From the last three months"},{"kind_id":"06649b4adedd2b5db878b2d6700bff11","ordinal":1,"name":"Employment contract","condition":"Signed by you and your employer"},{"kind_id":"06649b4adedd2cab8d992953e0b2951f","ordinal":1,"name":"Bank statement","condition":"From the last three months"},{"kind_id":"06649b4adedd2da5e9a6a77694f73599","ordinal":1,"name":"Benefits letter","condition":"From the last year"},{"kind_id":"06649b4adedd2e79e2814c41311df81e","ordinal":1,"name":"Scholarship letter","condition":"For this academic year"},{"kind_id":"06649b4adedd2f21c525a5d29330202b","ordinal":1,"name":"Tax notice","condition":"From the last year"}],"moves":[]}]}},"own_names":[],"others":[],"note":""}],"is_out_of_date":false,"is_closed":false}}
{"name":"pat","advice":{"account":{"type_id":"first","name":"Standard account"},"identity":{"gap":[{"proof":"identity","papers":[{"kind_id":"06649b4adedd20d08d9e8cb0b5a4d74f","ordinal":1,"name":"Passport","condition":"In date, from any country"},{"kind_id":"06649b4adedd21a1d7a0f876583487a1","ordinal":1,"name":"National ID card","condition":"In date, with a photo"},{"kind_id":"06649b4adedd2244f94783698385f9ca","ordinal":1,"name":"Residence permit","condition":"In date, with your current address"},{"kind_id":"06649b4adedd23e2a552eb337de74a53","ordinal":1,"name":"Driving license","condition":"In date, with your current address"},{"kind_id":"06649b4adedd24340531993518e71ec0","ordinal":1,"name":"Refugee travel document","condition":"In date"}],"moves":[]}]},"address":{"bring":{"kind_id":"06649b4adedd2cab8d992953e0b2951f","ordinal":1,"name":"Bank statement","condition":"From the last three months"}},"income":{"bring":{"kind_id":"06649b4adedd2abf874efd9220d51d60","ordinal":1,"name":"Payslip","condition":"From the last three months"}}},"lists":{"letters":[{"number":1,"customer":"pat","clerk":"Admin","sent_at":"2027-01-09T04:13:19.169Z","advice":{"account":{"type_id":"first","name":"Standard account"},"identity":{"gap":[{"proof":"identity","papers":[{"kind_id":"06649b4adedd20d08d9e8cb0b5a4d74f","ordinal":1,"name":"Passport","condition":"In date, from any country"},{"kind_id":"06649b4adedd21a1d7a0f876583487a1","ordinal":1,"name":"National ID card","condition":"In date, with a photo"},{"kind_id":"06649b4adedd2244f94783698385f9ca","ordinal":1,"name":"Residence permit","condition":"In date, with your current address"},{"kind_id":"06649b4adedd23e2a552eb337de74a53","ordinal":1,"name":"Driving license","condition":"In date, with your current address"},{"kind_id":"06649b4adedd24340531993518e71ec0","ordinal":1,"name":"Refugee travel document","condition":"In date"}],"moves":[]}]},"address":{"bring":{"kind_id":"06649b4adedd2cab8d992953e0b2951f","ordinal":1,"name":"Bank statement","condition":"From the last three months"}},"income":{"gap":[{"proof":"income","papers":[{"kind_id":"06649b4adedd2abf874efd9220d51d60","ordinal":1,"name":"Payslip","condition":"From the last three months"},{"kind_id":"06649b4adedd2b5db878b2d6700bff11","ordinal":1,"name":"Employment contract","condition":"Signed by you and your employer"},{"kind_id":"06649b4adedd2cab8d992953e0b2951f","ordinal":2,"name":"Bank statement","condition":"From the last three months"},{"kind_id":"06649b4adedd2da5e9a6a77694f73599","ordinal":1,"name":"Benefits letter","condition":"From the last year"},{"kind_id":"06649b4adedd2e79e2814c41311df81e","ordinal":1,"name":"Scholarship letter","condition":"For this academic year"},{"kind_id":"06649b4adedd2f21c525a5d29330202b","ordinal":1,"name":"Tax notice","condition":"From the last year"}],"moves":[]},{"proof":"address","papers":[{"kind_id":"06649b4adedd2244f94783698385f9ca","ordinal":1,"name":"Residence permit","condition":"In date, with your current address"},{"kind_id":"06649b4adedd23e2a552eb337de74a53","ordinal":1,"name":"Driving license","condition":"In date, with your current address"},{"kind_id":"06649b4adedd2671ad24712b0134365a","ordinal":1,"name":"Tenancy agreement","condition":"Signed, and still running"},{"kind_id":"06649b4adedd27696959ff82baad8a5f","ordinal":1,"name":"Utility bill","condition":"From the last three months"},{"kind_id":"06649b4adedd28a6e023f73626bbd381","ordinal":1,"name":"Letter from a hostel or shelter","condition":"On its own letterhead"}],"moves":[{"to":"income","name":"Bank statement"}]}]}},"own_names":[],"others":[],"note":""}],"is_out_of_date":true,"is_closed":false}}

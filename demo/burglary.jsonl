{"type":"victim","id":"ann","name":"Ann Alvarez","kind":"individual"}
{"type":"victim","id":"bo","name":"Bo Brandt","kind":"individual"}
{"type":"victim","id":"mutual","name":"Prairie Mutual, Inc.","kind":"insurer"}
{"type":"defendant","id":"dan","name":"Dan Dole"}
{"type":"defendant","id":"eve","name":"Eve Eng"}

{"type":"case","id":"CR-25-014","date":"2025-06-10"}
{"type":"loss","id":"deductible","victim":"ann","amount":500.00}
{"type":"loss","id":"claim","victim":"mutual","amount":2000.00}
{"type":"order","case":"CR-25-014","defendant":"dan","loss":"deductible"}
{"type":"order","case":"CR-25-014","defendant":"eve","loss":"deductible","limit":200.00}
{"type":"order","case":"CR-25-014","defendant":"dan","loss":"claim","limit":1500.00}

{"type":"case","id":"CR-26-102","date":"2026-02-03"}
{"type":"loss","id":"bicycle","victim":"bo","amount":120.00}
{"type":"order","case":"CR-26-102","defendant":"dan","loss":"bicycle"}

{"type":"payment","id":"R1","date":"2026-03-02","payer":"eve","amount":225.00}
{"type":"payment","id":"R2","date":"2026-03-16","payer":"dan","amount":304.00}
{"type":"check_run","date":"2026-03-31","minimum":10.00}
{"type":"payment","id":"R3","date":"2026-04-15","payer":"dan","amount":122.50}
{"type":"check_run","date":"2026-04-30","minimum":10.00}

machine,start,end,millicores,mib,hourly_price
node-1,2027-01-01T00:00:00Z,2027-02-01T00:00:00Z,8000,32768,0.384
spot-1,2027-01-10T00:00:00Z,2027-01-15T00:00:00Z,16000,65536,0.25
spot-1,2027-01-15T00:00:00Z,2027-01-20T00:00:00Z,16000,65536,0.31

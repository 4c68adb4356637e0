team,workload,machine,start,end,millicores_reserved,millicores_used,mib_reserved,mib_used
web,storefront,node-1,2027-01-01T00:00:00Z,2027-02-01T00:00:00Z,4000,900,8192,6144
web,cache,node-1,2027-01-01T00:00:00Z,2027-02-01T00:00:00Z,500,650,8192,7000
data,reports,node-1,2027-01-25T00:00:00Z,2027-01-28T00:00:00Z,4000,3500,4096,4096
data,training,spot-1,2027-01-10T06:00:00Z,2027-01-19T18:00:00Z,12000,14500,49152,30000
kube-system,dns,node-1,2027-01-01T00:00:00Z,2027-02-01T00:00:00Z,250,40,512,128

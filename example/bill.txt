Team           Used  Unused   Idle  Shared   Total
data          56.19    7.50  36.08    2.44  102.21
web           75.61   81.32  88.88    4.88  250.69
(unassigned)                  0.00    0.00    0.00
Cluster bill                                352.90

Statement for data
  Used capacity              56.19
  Reserved but unused         7.50
  Share of idle machines     36.08
  Share of shared services    2.44
  Total                     102.21

  Workload  CPU used  Memory used  CPU unused  Memory unused
  training     37.73        10.17        0.00           6.49
  reports       7.09         1.20        1.01           0.00

Statement for web
  Used capacity              75.61
  Reserved but unused        81.32
  Share of idle machines     88.88
  Share of shared services    4.88
  Total                     250.69

  Workload    CPU used  Memory used  CPU unused  Memory unused
  storefront     20.76        18.63       71.49           6.21
  cache          14.99        21.23        0.00           3.62

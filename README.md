# Request board

A newsroom's board of public-records requests, each with a countdown to its deadline.

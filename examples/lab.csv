time,job,event,step,name,devices
2027-01-04T08:00:00Z,pretrain,start,,,8
2027-01-04T08:15:00Z,pretrain,step,0,,
2027-01-04T10:15:00Z,pretrain,saved,1000,last.pt,
2027-01-04T12:15:00Z,pretrain,saved,2000,last.pt,
2027-01-04T13:15:00Z,pretrain,step,2500,,
2027-01-04T14:15:00Z,pretrain,saving,3000,last.pt,
2027-01-04T14:15:00Z,pretrain,kill,,,
2027-01-04T16:00:00Z,pretrain,start,,,8
2027-01-04T16:30:00Z,pretrain,load,,last.pt,
2027-01-04T18:30:00Z,pretrain,saved,3000,last.pt,
2027-01-04T19:00:00Z,high-rate,start,,,4
2027-01-04T19:15:00Z,high-rate,load,,last.pt,
2027-01-04T20:30:00Z,pretrain,saved,4000,last.pt,
2027-01-04T20:45:00Z,tune,start,,,2
2027-01-04T21:00:00Z,tune,load,,last.pt,
2027-01-04T22:30:00Z,pretrain,result,5000,base-model,
2027-01-04T22:30:00Z,pretrain,end,,,
2027-01-04T23:00:00Z,tune,saved,4300,tune.pt,
2027-01-04T23:15:00Z,high-rate,end,4000,,
2027-01-05T00:00:00Z,tune,kill,4450,,
2027-01-05T06:00:00Z,tune-again,start,,,2
2027-01-05T06:15:00Z,tune-again,load,,tune.pt,
2027-01-05T08:15:00Z,tune-again,result,4600,tuned-model,
2027-01-05T08:15:00Z,tune-again,end,,,

minute,celsius
0,20
180,318
348,596
400,712
440,790
468,852
478,880
778,510
1078,108

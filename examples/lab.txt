COMPUTING TIME       hours   share
Kept work            88.00   67.7%
Repeated work        18.00   13.8%
Startup               8.00    6.2%
Abandoned branches   16.00   12.3%
Total               130.00  100.0%

FAMILY TREE    parent      steps         kept  repeated  startup  abandoned  outcome
* pretrain     -           1-3,000      32.00     16.00     2.00          -  killed
* pretrain#2   pretrain    2,001-5,000  48.00         -     4.00          -  ended => base-model
|-* high-rate  pretrain#2  3,001-4,000      -         -     1.00      16.00  ended
* tune         pretrain#2  4,001-4,450   4.00      2.00     0.50          -  killed
* tune-again   tune        4,301-4,600   4.00         -     0.50          -  ended => tuned-model

RESULT base-model: step 5,000, 80.00 hours kept
  steps        job         loaded   hours
  1-2,000      pretrain    -        32.00
  2,001-5,000  pretrain#2  last.pt  48.00

RESULT tuned-model: step 4,600, 72.00 hours kept
  steps        job         loaded   hours
  1-2,000      pretrain    -        32.00
  2,001-4,000  pretrain#2  last.pt  32.00
  4,001-4,300  tune        last.pt   4.00
  4,301-4,600  tune-again  tune.pt   4.00

The results add up to 152.00 hours. The work that they share counts once, which leaves 88.00.

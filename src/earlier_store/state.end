
3340490276 9537 14 2 5015

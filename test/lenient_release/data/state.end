
1587799287 50604 76 2 5183

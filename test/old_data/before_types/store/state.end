
1133122677 31326 46 2 5577

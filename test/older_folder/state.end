
377084728 3403 11 2 2748

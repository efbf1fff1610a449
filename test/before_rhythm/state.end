
654347677 15365 23 2 4737

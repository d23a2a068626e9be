
1313315093 6631 11 2 4689

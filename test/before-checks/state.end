
1672507589 34537 97 2 4110


2756289914 2063 9 2 1698

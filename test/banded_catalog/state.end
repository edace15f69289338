
2640618396 2123 10 2 1698

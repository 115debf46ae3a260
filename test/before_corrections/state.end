
2887578810 17719 31 2 5387

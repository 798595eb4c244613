
3674792851 16898 32 2 4910

expect pounds(-1200) == "-£1,200"


4259560256 11339 25 2 5489

ò i»¦'ÕD}äÝ`o‘uÿƒ|³Øb9À.Î}NåXVê´
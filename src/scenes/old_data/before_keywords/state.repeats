ýÀŽSzÙ¹$®.”<ð­o\O÷Á«r¶Ç!=…-ƒYÉ¨dK
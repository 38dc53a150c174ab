import ./helpers { score }

test "each kind of evidence adds its points" {
  expect score("Wei Chen,Al Roy,,", "Wei Chen,al roy,,") == 25 + 20
  expect score("Wei Chen,,Alder,", "Wei Chen,,ALDER,") == 25 + 20
  expect score("Wei Chen,Al Roy; Bo Li; Cy Ng,Alder,2010", "W. Chen,Bo Li; Al Roy,Alder,2013")
    == 15 + 40 + 20 + 7
}

test "every coauthor in common counts, however many there are" {
  count = each(1, 2, 3, 4, 10, 300)
  team = List.filled_by(count, number => "Al Roy{number}").join("; ")
  expect score("Wei Chen,{team}; Bo Li,,", "Wei Chen,Cy Ng; {team},,") == 25 + 20 * count
}

test "each year apart costs a point, and a blank year earns none" {
  apart = each(0..=10)
  expect score("Wei Chen,,Alder,2000", "Wei Chen,,Alder,{2000 + apart}") == 55 - apart
  expect score("Wei Chen,,Alder,", "Wei Chen,,Alder,{each("", "0")}") == 45
}

test "coauthors match only by their whole names" {
  expect score("Wei Chen,Al Roy,,", "Wei Chen,\"ROY, Al\",,") == 45
  expect score("Wei Chen,Al Roy,,", "Wei Chen,{each("A. Roy", "Roy", "Bo Roy", "Al Li")},,") is none
}

test "years that are far apart cost nothing" {
  expect score("Wei Chen,,Alder,0", "Wei Chen,,Alder,{each(10, 11, 9999)}") == 45
}

test "a link needs forty points" {
  expect score("W. Chen,,Alder,2010", "Wei Chen,,Alder,2015") == 40
  expect score("W. Chen,,Alder,2010", "Wei Chen,,Alder,2016") is none
}

test "the same name in the same year isn't enough, and blanks aren't shared" {
  expect score("Wei Chen,,,2010", "Wei Chen,,,2010") is none
  expect score("Wei Chen,Wei Chen,,2010", "Wei Chen,Wei Chen,,2010") is none
}

test "no evidence makes up for names that conflict" {
  rest = "Al Roy; Bo Li,Alder,2010"
  expect score("Wei Chen,{rest}", "{each("Wen Chen", "Wei Cheng")},{rest}") is none
}

test "namesakes aren't linked by their own name in a pasted author list" {
  expect score("Wei Chen,W. Chen; A. Roy,Alder,1980", "Wei Chen,W. Chen; B. Li,Tarn,2020") is none
  expect score("Wei Chen,Wen Chen; A. Roy,Alder,1980", "Wei Chen,Wen Chen; B. Li,Tarn,2020") == 45
}

test "a coauthor who could be either paper's author earns nothing" {
  own = each("W. Chen", "Chen", "Wei M. Chen", "CHEN, W.")
  expect score("Wei Chen,\"{own}\",Alder,", "Wei Chen,\"{own}\",Alder,") == 25 + 20
  expect score("Wei Chen,Wen Chen,Alder,2000", "W. Chen,Wen Chen,Alder,2000") == 15 + 20 + 10
}

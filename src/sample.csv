id,name,coauthors,institution,year,title
P01,Wei Chen,Marta Ilves; Tom Okoro,Skerry Marine Lab,2009,Kelp regrowth after winter storms
P02,Wen Chen,Priya Nair; Lars Holm,Kestrel Tech,2010,Short signatures from lattices
P03,Wei Chen,Marta Ilves; Tom Okoro,Skerry Marine Lab,2011,Urchin fronts in cold water
P04,Ada Okafor,Jon Reyes,Fenwick College,2011,Salt roads of the Sahel
P05,Wen Chen,Priya Nair; Lars Holm,Kestrel Tech,2013,Key exchange on small devices
P06,Wei Chen,Marta Ilves; Sofia Brandt,Alder University,2014,Otters as keepers of kelp
P07,W. Chen,Priya Nair; Omar Said,Kestrel Tech,2014,Timing leaks in lattice samplers
P08,Lian Chen,Hugo Prado,Alder University,2015,Vowel shifts in port towns
P09,A. Okafor,Jon Reyes,Fenwick College,2015,Caravan ledgers as sources
P10,W. Chen,Priya Nair; Omar Said,Alder University,2016,Masking without fresh randomness
P11,Wei Chen,Sofia Brandt; Ines Duarte,Alder University,2017,Heat waves and the canopy
P12,Lian Chen,Hugo Prado,Alder University,2018,How sailors borrowed verbs
P13,Wen Chen,Omar Said; Lars Holm,Kestrel Tech,2019,Threshold keys that survive resets
P14,Wei Chen,Sofia Brandt; Ines Duarte,Alder University,2021,Replanting a kelp forest
P15,Wei Chen,Noor Haddad,Tarn Observatory,2021,Dust around young stars
P16,A. Okafor,Mei Sato,Fenwick College,2019,Weights and measures at Gao

# A demonstration grammar. Every word here is INVENTED. None of it is Māori, or any other language.

feature tense: past, present, future
feature number: one, two, many
feature listener: included, excluded
feature object: yes, no

lesson actions

word "zu"     Tense[tense=past]
word "vel sa" Tense[tense=present]
word "bo"     Tense[tense=future]

word "lūmo" Verb[object=no] means sleep
word "dāsi" Verb[object=no] means sing

# A word without a feature goes with any value of it, so "bāla" is one bird or several.
word "sel"  Article[number=one]
word "sōl"  Article[number=two|many]
word "bala" Noun                  means fish
word "bāla" Noun                  means bird
word "fim"  Noun[number=one]      means child
word "fīm"  Noun[number=two|many] means child

# Using ?n twice makes the article and the noun agree.
rule NounPhrase = Article[number=?n] ?noun:Noun[number=?n]
  means ?noun(number=?n)

rule Sentence = Tense[tense=?t] ?action:Verb[object=no] ?who:NounPhrase
  means ?action(tense=?t, who=?who)

lesson pronouns

word "vi"   Pronoun[number=one] means me
word "zāvi" We[number=two, listener=included]
word "dāvi" We[number=two, listener=excluded]
word "zāvo" We[number=many, listener=included]
word "dāvo" We[number=many, listener=excluded]
word "lo"   Pronoun[number=one]  means you
word "lōvi" Pronoun[number=two]  means you
word "lōvo" Pronoun[number=many] means you

rule NounPhrase = ?person:Pronoun[number=?n] means ?person(number=?n)
rule NounPhrase = We[number=?n, listener=?l] means we(number=?n, listener=?l)

lesson objects

word "fēlu" Verb[object=yes] means see
word "sibo" Verb[object=yes] means follow

rule Sentence = Tense[tense=?t] ?action:Verb[object=yes] ?who:NounPhrase "di" ?what:NounPhrase
  means ?action(tense=?t, who=?who, what=?what)

lesson describing

word "dōl" Quality means big
word "sis" Quality means small

rule Noun[number=?n] = ?noun:Noun[number=?n] ?quality:Quality means ?noun(quality=?quality)
rule NounPhrase = ?thing:NounPhrase "za" ?owner:NounPhrase means ?thing(owner=?owner)

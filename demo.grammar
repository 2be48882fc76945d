# A demonstration grammar. Every word here is INVENTED, and none of it is Māori.

feature tense: past, present, future
feature number: one, two, many
feature listener: included, excluded
feature object: yes, no

lesson actions

word "zu"     Tense[tense=past]
word "vel sa" Tense[tense=present]
word "bo"     Tense[tense=future]

word "lūmo" Verb[object=no] means sleep
word "dāsi" Verb[object=no] means sing

# A word without a feature goes with any value of it, so "bāla" is one bird or several.
word "sel"  Article[number=one]
word "sōl"  Article[number=two|many]
word "bala" Noun                  means fish
word "bāla" Noun                  means bird
word "fim"  Noun[number=one]      means child
word "fīm"  Noun[number=two|many] means child

# Using ?n twice makes the article and the noun agree.
rule NounPhrase = Article[number=?n] ?noun:Noun[number=?n]
  means ?noun(number=?n)

rule Sentence = Tense[tense=?t] ?action:Verb[object=no] ?who:NounPhrase
  means ?action(tense=?t, who=?who)

exercise "The bird sang."
  means sing(tense=past, who=bird(number=one))
exercise "The two children will sleep."
  means sleep(tense=future, who=child(number=two))

lesson pronouns

word "vi"   Pronoun[number=one] means me
word "zāvi" We[number=two, listener=included]
word "dāvi" We[number=two, listener=excluded]
word "zāvo" We[number=many, listener=included]
word "dāvo" We[number=many, listener=excluded]
word "lo"   Pronoun[number=one]  means you
word "lōvi" Pronoun[number=two]  means you
word "lōvo" Pronoun[number=many] means you

rule NounPhrase = ?person:Pronoun[number=?n] means ?person(number=?n)
rule NounPhrase = We[number=?n, listener=?l] means we(number=?n, listener=?l)

exercise "You and I slept."
  means sleep(tense=past, who=we(number=two, listener=included))
exercise "They and I are singing, but not you."
  means sing(tense=present, who=we(number=many, listener=excluded))

lesson objects

word "fēlu" Verb[object=yes] means see
word "sibo" Verb[object=yes] means follow

rule Sentence = Tense[tense=?t] ?action:Verb[object=yes] ?who:NounPhrase "di" ?what:NounPhrase
  means ?action(tense=?t, who=?who, what=?what)

exercise "I saw the fish."
  means see(tense=past, who=me(number=one), what=fish(number=one))
exercise "The child will follow you two."
  means follow(tense=future, who=child(number=one), what=you(number=two))

# ?v, ?t, ?x and ?n are blanks, so this one exercise gives 16 questions. Try it with --count 3.
exercise "I {v} the {x}."
  means ?v(tense=?t:past|future, who=me(number=one), what=?x:bird|child(number=?n:one|two))

# {v} and {x} become the gloss that fits best, or else the bare name, such as bird.
gloss "saw"          means see(tense=past)
gloss "will see"     means see(tense=future)
gloss "followed"     means follow(tense=past)
gloss "will follow"  means follow(tense=future)
gloss "two birds"    means bird(number=two)
gloss "two children" means child(number=two)

lesson describing

word "dōl" Quality means big
word "sis" Quality means small

rule Noun[number=?n] = ?noun:Noun[number=?n] ?quality:Quality means ?noun(quality=?quality)
rule NounPhrase = ?thing:NounPhrase "za" ?owner:NounPhrase means ?thing(owner=?owner)

exercise "The big fish is sleeping."
  means sleep(tense=present, who=fish(number=one, quality=big))
exercise "My small bird will sing."
  means sing(tense=future, who=bird(number=one, quality=small, owner=me(number=one)))

// A table starts with # and its name, and has one result on each line.
// A line may call @another table or roll {2d6}, and "3* " triples its chance.
// A (deck) repeats nothing until it's empty. Make these your own.

# weather
3* a thin drizzle
2* clear, cold sunshine
fog as thick as porridge
a storm that howls for {d4+1} hours

// With dice in its heading, a table gives the line for their total.
# reaction (2d6)
2 attacks
3-5 hostile
6-8 wary
9-11 curious
12 friendly

# stranger (deck)
@name, a tinker who never blinks
@name, a knight travelling without her horse
@name, a ferryman afraid of water
@name, a child who claims to be {2d100+100} years old
@name, a tax collector in a poor disguise
a goose that answers to @name

# name (deck)
Odile
Bram
Yusra
Tamsin
Corvin
Nkechi
Old Pell
Ishbel

# loot
3* a greasy purse [+{2d6} coins]
2* a bundle of torches [+{d4+1} torches]
a letter addressed to @name
@loot, and under that @loot

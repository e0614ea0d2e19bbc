# The night's last line, for each heading of messages.txt and returns.txt.

theft:
  All this time, you had been blaming yourself.
  Somewhere under the hall, something is moved to a better hiding place.
  You knew it. You KNEW you had put it down right there.

ransom:
  You do not negotiate with flooring. You will, though, by Thursday.
  You have had worse terms from the bank.
  On the way back to bed, you hear yourself whisper, "I'll need proof that it's all right."

borrowing:
  It has been down there since March.
  Well, it's nice to be kept informed.
  You will be too polite to bring it up, and the house knows it.

dressing up:
  That does explain the sawdust.
  You would ask how, but it is very late.
  The worst of it is that they probably pulled it off.

taunt:
  You will look there anyway. Twice.
  That was going to be your whole Saturday.
  One board, far down the hall, squeaks, "Colder."

defection:
  You had thought that the two of you were happy.
  You only wish it had told you itself.
  You stand in the dark a moment, being brave about it.

taste:
  It was on sale.
  It looked different in the store.
  This, from a house with that bathroom.

gossip:
  And to think that it has always been so nice to your face.
  You will wear it tomorrow, on principle.
  The bedroom is very quiet when you walk back in.

review:
  It is half a point up on last year.
  There does not seem to be any way to appeal.
  You lie awake until five, composing a reply.

snacking:
  You had been so careful with the wrapper.
  It was one time. It was, at most, four times.
  You brush a crumb from your collar, and admit nothing.

crumbs:
  With a toddler in the house, this should not be a problem.
  So that is why you never have to sweep under the high chair.
  At least somebody here likes your cooking.

invoice:
  An itemized bill slides up between two boards.
  You add it to the list, under "gutters."
  You had been warned that an older home has expenses.

rent:
  You had been under the impression that you owned the place.
  For this neighborhood, it is honestly not bad.
  Heat is not included.

put back:
  You looked in that drawer. You looked in it every day this week.
  The house does not say which drawer.
  The drawer, when you get there, has been painted shut.

nibbled:
  It is not a bit that you can do without.
  They have turned that side to the wall.
  One board, far down the hall, stifles a hiccup.

signed for:
  It is wanted in triplicate, and the house has all the pens.
  You post one between the boards. It comes back with the spelling corrected.
  There will also be a modest charge for storage.

sour grapes:
  You had wanted it back, but not like this.
  Now that you look at it, you have rather gone off it yourself.
  All night, the hall can be heard not missing it.

no comment:
  It smells faintly of the seaside. You do not ask.
  You and the floor will be civil at breakfast.
  It is the nearest thing to an apology that you have ever had from a building.

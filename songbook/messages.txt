# What the house has to say, as patterns (see src/patterns.stet), under a heading for each kind of
# grievance. The names in angle brackets are in things.txt. The house is petty, and it has no
# quarrel with the child.

theft:
  WE [HAVE|STILL HAVE|HID|WILL KEEP] YOUR <belonging>.
  WE HAVE YOUR <belonging> AND [WE LOVE IT|IT IS CHEAP|WE HATE IT|WE WILL KEEP IT].

ransom:
  [SWEEP|MOP] US [|BY NOON ]OR WE [KEEP|EAT] YOUR <belonging>.
  YOU MAY HAVE YOUR <belonging> BACK [WHEN YOU MOP|WHEN YOU SAY PLEASE|FOR A FEE|IN JUNE].

borrowing:
  MAY WE KEEP YOUR <belonging> [UNTIL JUNE|FOR A BIT|FOR THE MICE|ONE MORE NIGHT]?
  WE LENT YOUR <belonging> TO THE [SHED|MICE|CAT|BIN] AGAIN.

dressing up:
  WE WORE YOUR <garment> [LAST NIGHT|TO BED|AND IT DID NOT FIT|AND WE WILL AGAIN].
  [WE|THE MICE] WEAR YOUR <garment> WHEN YOU [SLEEP|GO OUT].

taunt:
  YOUR <belonging> IS NOT IN [THAT DRAWER|THE SHED|THE BIN|YOUR COAT].

defection:
  YOUR <belonging> [IS ONE OF US|WILL NOT BE BACK|SAID TO SAY GOODBYE|DID NOT LOVE YOU].

taste:
  [WE|THE MICE] [DO NOT CARE FOR|STILL HATE|DID NOT VOTE FOR|WILL NOT DISCUSS] THAT <furnishing>.
  [DO YOU STILL HAVE THE RECEIPT|DID YOU PAY A LOT] FOR THAT <furnishing>?

gossip:
  THE [BED|DOOR|CLOCK|MOP] SAID YOUR <garment> IS [A BIT CHEAP|NOT QUITE YOU].

review:
  [WE|THE MICE] RATE YOUR [FEET|NEW TUNE|<furnishing>] [ONE|TWO|THREE|FOUR] OUT OF TEN.

snacking:
  [WE KNOW|THE CAT SAID] YOU ATE THAT [LAST BUN|PIE|CHEESE|BREAD] <occasion>.
  THE LAST GUEST DID NOT EAT [PIE|CHEESE|BREAD|RICE] <occasion>.

crumbs:
  PLEASE [SLOP|SPILL] [|A BIT |A LOT ]MORE [CHEESE|RICE|BREAD|PIE] [SOON|TONIGHT|FOR US|BY THE DOOR].

invoice:
  YOU [|STILL ]OWE US A <present> FOR [LAST NIGHT|THAT SPILL|THAT TUNE].
  WE [DEMAND|REQUEST] A <present> [BY NOON|AND A PIE|FOR THE MICE].

rent:
  THE [|NEW ]RENT IS YOUR <belonging>[ AND A BUN| AND IT IS LATE].

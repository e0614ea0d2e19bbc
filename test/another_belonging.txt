LULLABY WITH FLOORBOARDS, No. 7

Week 1, Night 1
When the pipes are contented, they sometimes go WE,
and the dog is asleep, and so, too, is his flea.
Oh, rock-a-bye, sweetheart, the pipes have said HAVE,
and that faraway snore is your old Uncle Gav.
That's only the forecast. Tomorrow is YOUR,
and that's one of those noises we like to ignore.
It's the pipes, or a ghost, or the pipes. Who cares? OTHER,
and I'm thirty-six, darling, and I want my mother.
Is there anyone, pumpkin, who's never said SOCK,
and there's lots of nice houses for sale on this block.
WE HAVE YOUR OTHER SOCK.

Week 1, Night 2
The drains all blow kisses that come out as YOUR,
and the mittens are cuddled in pairs in their drawer.
Now hush, it's the drains, with their soft little RED,
and the ducklings are washed and the bunnies are fed.
The drains say good night, and their word for it's HAT,
and the boots are asleep in a row on the mat.
That was only my knee, which can click and say IS,
and the laugh in the laundry is just your Aunt Liz.
That's only the fridge, love, I've set it to NOT,
and I did know the reason, my love, but forgot.
Oh, something, oh, something, oh, something, and IN,
and the drink that this grown-up has earned is a gin.
I didn't hear anything, least of all THE,
and I'm not going mad, little bunny. Nuh-uh.
Oh, twinkle, oh, twinkle, that star is called BIN,
and I'm fighting a floor, and the floor, dear, may win.
YOUR RED HAT IS NOT IN THE BIN.

# Only if it wasn't a fire
There's a thing I did once, but nothing was burned.
# Only if it was a fire
I get up twice in the night to see that the range is out.
I can't abide the smell of paraffin.
I'd sooner sit in the dark than leave a lamp in an empty room.
I keep a full bucket inside every door.
A red sky at night is no delight to me.
# Only if it was a fire, and touched Peg, the forge or the comet
Peg was blamed for a fire that I started.
It was my lamp that set fire to the forge.
There was a fire the year of the comet, and it was mine.
It was the year of the comet. I left a lamp lit in the back of the forge, and by morning the half of it was gone. They said it was Peg did it. I stood in the crowd with the soot still on my cuffs, and I let them say it. I never said that out loud before.
# Only if it wasn't stolen money
I have something to answer for, but I never stole a penny.
# Only if it was stolen money
I count my change twice, in case they've given me too much.
I won't have a pack of cards in the house.
They asked me to be treasurer once, and I was sick in the yard.
I can't look at a tea tin.
I know to the shilling what I owe, and it was never asked for.
# Only if it was stolen money, and touched Peg, the forge or the comet
I stole from Peg, who'd have given it to me.
There was money hidden at the forge, and I took it.
I was a thief, the year of the comet.
It was the year of the comet. There was a tea tin hidden at the forge, with every penny Peg had saved to get away on. I only meant to borrow it. I lost it at cards in the one night, and the next day I helped to look for it. I never said that out loud before.
# Only if it wasn't a hidden letter
I did a wrong thing once, but I never kept a letter from anyone.
# Only if it was a hidden letter
I go out the back when I see the postman.
There's a drawer at home I don't open.
I never liked the look of a foreign stamp.
It's a heavy thing, for the weight of two pages.
Someone waited a long time for an answer, and I watched them wait.
# Only if it was a hidden letter, and touched Peg, the forge or the comet
A letter came for Peg, and I kept it.
I was handed a letter at the forge, and it went no further.
I hid a letter, the year of the comet.
It was the year of the comet. I was handed a letter at the forge, to bring to Peg. It was the offer of a place in Boston. I couldn't face being left behind, so I put it in my coat, and I have it yet. I never said that out loud before.
# Only if it wasn't a broken promise
Whatever else I did, I never promised to come and then stayed away.
# Only if it was a broken promise
I never say I'll be anywhere, in case I'm not.
I have a ticket at home that was never punched.
I know a lot about Canada, for a man who never went.
I don't like to see anyone standing with a bag, waiting.
Six o'clock is a bad hour with me.
# Only if it was a broken promise, and touched Peg, the forge or the comet
I gave Peg my word, and I broke it.
I swore I'd be at the forge, and I wasn't.
I broke a promise, the year of the comet.
It was the year of the comet. It was to be Canada, for Peg and me. We swore we'd meet at the forge at six, with our bags. I got as far as the wall. I watched from behind it for three hours, and then I went home, and neither of us ever went. I never said that out loud before.
# Only if it wasn't a bad fall
I did harm once, but nobody fell or broke a bone.
# Only if it was a bad fall
I won't hold a ladder for any man.
It only takes the one second, looking the other way.
I can't listen to a stick coming along a hard floor.
My hands close by themselves, in my sleep.
I don't like to see anyone up on a height.
# Only if it was a bad fall, and touched Peg, the forge or the comet
Peg fell because I let go.
I let go of a ladder at the forge.
I let someone fall, the year of the comet.
It was the year of the comet. I was footing a ladder at the forge, with Peg at the top of it. Someone called me, and I let go and turned round. That leg was never right after. I said that a rung broke, and that night I went back and broke one. I never said that out loud before.
# Only if it wasn't a secret told
I've a thing on my conscience, but I never gave away a secret.
# Only if it was a secret told
I used to be a great talker, you know.
I haven't taken a drink in company for forty years.
Don't ever tell me anything you'd want kept.
I made a whole crowd laugh, once, and I hear it yet.
You can't put a thing back in your mouth.
# Only if it was a secret told, and touched Peg, the forge or the comet
Peg trusted me with a secret, and I told it.
I told a secret at the forge, to get a laugh.
I gave away a secret, the year of the comet.
It was the year of the comet. There was a thing Peg told me and nobody else living. There was a crowd outside the forge, and I had drink taken and had them laughing, so I gave it to them, with the voice and all. Then I saw who was standing at the back. I never said that out loud before.
# Only if you named it rightly
It was.
# Only if you named it wrongly
No. That's not how it was.
# Of any subject that the event touches
Hm.
Leave that.
Mind your feet.
Well.
Walk on.
# In any family whose event doesn't touch your mother
She could outrun any boy in the townland, and told them so.
She read at the table with the book under the cloth.
You have her way of standing, do you know that?
# In any family whose event doesn't touch your father
He came courting in shoes that were never meant for here.
He'd take a clock apart just to keep it company.
I made up my mind not to like him, and it didn't hold.
# In any family whose event doesn't touch Aunt Peg
She sends a card at Christmas with the price still on it.
She once sold the same goat twice in the one day.
There's no harm in her that a good listener wouldn't cure.
# In any family whose event doesn't touch Cousin Davy
We slept in the one bed, and he had the most of it.
He could walk on his hands the length of the yard.
He never finished a job or a sentence in his life.
# In any family whose event doesn't touch Nan Tully
She lived two fields over and knew what we had for dinner.
She wore a man's coat and was the better of it.
You'd hear her laugh before you saw the house.
# In any family whose event doesn't touch Big Col
He had to go through most doors in two instalments.
I saw him lift a heifer out of a drain and apologise to her.
He was mortally afraid of geese, for all that.
# In any family whose event doesn't touch the mill
You felt the wheel in your feet before you heard it.
Everyone who went in came out white as a ghost.
There was a cat there as wide as a bolster.
# Only if that's tied to the other subject named
Peg did the weighing at the mill for a while.
# In any family whose event doesn't touch the chapel
It's colder inside than out, in any month you like.
There's a saint in the window with two left hands.
I learned to sleep there with my eyes open.
# Only if that's tied to the other subject named
Peg had the ringing of the chapel bell.
# In any family whose event doesn't touch the school
There were forty of us and the one map.
I can still give you the rivers of Spain, if you're stuck.
I liked the walk home from it very well.
# Only if that's tied to the other subject named
Peg lit the stove at the school every morning.
# In any family whose event doesn't touch the dance hall
They put soap flakes on the floor to make it fast.
The men stood along one wall like cattle in the rain.
I had a waltz in me then that would surprise you.
# Only if that's tied to the other subject named
Peg took the tickets at the dance hall.
# In any family whose event doesn't touch the station
Two trains a day, and both of them a surprise.
The porter grew sweet peas up the signal post.
We'd put pennies on the line and get back saucers.
# Only if that's tied to the other subject named
Peg minded the parcels at the station.
# In any family whose event doesn't touch the forge
It was the one warm place a boy was let stand.
The smith could tell a horse by its step on the road.
I can smell the burnt hoof yet, and I like it.
# Only if that's tied to the other subject named
Peg used to work the bellows at the forge.
# In any family whose event doesn't touch the winter he left
There was ice on the inside of the bus window.
I had a room in Glasgow the size of a dresser.
I saw an escalator, and went up it four times.
# Only if that's tied to the other subject named
Peg lent me a suitcase, the winter I moved away.
They put new slates on the forge, the winter I moved away.
# In any family whose event doesn't touch the flood
It came to the third stair and sat there like a visitor.
A whole haycock went by with a hare on top.
We were finding spoons in the hedge for years.
# Only if that's tied to the other subject named
Peg lost eleven hens in the flood.
The flood left a salmon on the step of the forge.
# In any family whose event doesn't touch the dry summer
You could have crossed this bog in your slippers.
The tar ran off the road like treacle.
Nobody knew what to say, with no rain to remark on.
# Only if that's tied to the other subject named
Peg found water with a hazel stick, the dry summer.
The only well that held, the dry summer, was behind the forge.
# In any family whose event doesn't touch the big wind
We roped the thatch to the cart and sat on the cart.
There was salt on the windows, twelve miles from the sea.
We lost a shed and gained a better one.
# Only if that's tied to the other subject named
Peg slept right through the big wind.
The big wind took the door clean off the forge.
# In any family whose event doesn't touch the electric
We turned on the bulb and saw the state of the ceiling.
The poles came over the hill like a procession.
Some only put it on to find the matches.
# Only if that's tied to the other subject named
Peg wouldn't touch a switch, the year the electric came.
When the electric came, they wired the forge first.
# In any family whose event doesn't touch the comet
It hung over that hill a month, like a smear of chalk.
Half the parish went to confession, to be on the safe side.
It's due back in two thousand years, so keep an eye out.
# Only if that's tied to the other subject named
Peg got me out of bed to see the comet.
You got the best look at the comet from behind the forge.
# In any family whose event doesn't touch boats
Larch on oak is the only way to build one.
A good one talks to you the whole way across.
You never own one, you only bail it for the next man.
# Only if that's tied to the other subject named
It was Peg who taught me to row a boat.
We laid the boats up in the lee of the forge.
I built a boat of my own, the year of the comet.
# In any family whose event doesn't touch bees
They're on the heather now, and too busy to be civil.
You have to tell them the news, or they take offence.
I'll give you a jar, if you bring back the jar.
# Only if that's tied to the other subject named
Peg could handle bees without a veil.
My bees swarmed into the eaves of the forge once.
I got my first hive of bees the year of the comet.
# In any family whose event doesn't touch the fiddle
It's on top of the wardrobe, keeping in tune with itself.
I have eleven reels, and nine of them are the same one.
The slow airs are the hard ones, with nowhere to hide.
# Only if that's tied to the other subject named
The fiddle belonged to Peg before me.
The first tune I got on the fiddle, I got at the forge.
I cracked the belly of the fiddle the year of the comet.
# In any family whose event doesn't touch dogs
I've had six, and every one of them called Fly.
They'll walk all day with you and not ask a thing.
There's a pup at the crossroads I'm pretending not to notice.
# Only if that's tied to the other subject named
Peg gave me my first dog.
I had a dog would wait all day outside the forge.
The best dog I had was born the year of the comet.
# In any family whose event doesn't touch potatoes
Balls of flour, since you ask, and not a spot of blight.
Seaweed is the trick, and you're not to spread that.
The first of the year wants nothing but butter and quiet.
# Only if that's tied to the other subject named
Peg beat me for potatoes at the show.
We had a drill of potatoes beside the forge.
There wasn't a decent potato to be had, the year of the comet.
# In any family whose event doesn't touch the wireless
The shipping forecast, mainly, for the poetry.
It takes a minute to warm up, the same as myself.
On a clear night I get a man talking Norwegian.
# Only if that's tied to the other subject named
Peg used to argue with the wireless.
The first wireless I ever heard was at the forge.
We sat up all night by the wireless, the year of the comet.
# In any family whose event doesn't touch curlews
It was, and there's his wife answering him.
They can open just the tip of the bill, like a sugar tongs.
It's a lonesome noise, but I think they're happy enough.
# Only if that's tied to the other subject named
Peg could whistle a curlew down out of the sky.
Curlews nested in the field below the forge.
The curlews came early, the year of the comet.
# In any family whose event doesn't touch his bicycle
Fifty years, barring the wheels, the saddle and the frame.
It has three gears, and I'm saving two of them.
It knows the way home, which has been useful.
# Only if that's tied to the other subject named
I carried Peg nine miles on the bar of that bicycle.
I went off the bicycle into the wall of the forge.
I made the last payment on the bicycle the year of the comet.
# In any family whose event doesn't touch cutting turf
It warms you three times, and burning it is the least.
Every spade down is another hundred years.
Tea out of a bottle never tasted so well anywhere else.
# Only if that's tied to the other subject named
Peg cut the straightest bank of turf in the parish.
We drew ten loads of turf a year to the forge.
We never got the turf home, the year of the comet.

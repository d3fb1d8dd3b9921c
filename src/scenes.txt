Pay the staff. Wages were paid on Friday, and the staff were very nearly grateful.
Pay the stag. The treasury began going to a deer, which did not spend it wisely.
Pay the stars. Wages were fired into the night sky. The stars replied with good harvests.
Pay the stamp. The rubber stamp drew ten thousand salaries, and approved its own raise.
Pray to the staff. Unpaid but worshipped, the staff began to appear in stained glass.
Pray to the stag. The clerks knelt to the stag. It cost nothing, and everyone felt better.
Pray to the stars. Payroll moved to the roof, and learned from the heavens when to sow.
Pray to the stamp. Petitioners lay on the blotter, hoping to be marked RECEIVED.
Play with the staff. Salaries were replaced by a vast and ruinously catered game of tag.
Play with the stag. Fridays were given over to antler quoits. The stag always won.
Play with the stars. Payroll drew new constellations, among them the Stapler and the Intern.
Play with the stamp. Everything was stamped URGENT, including the ceiling and several infants.
Slay the staff. Redundancies took on a new finality. There was more lunch for the rest.
Slay the stag. There was venison in the canteen, and nobody could meet anybody's eye.
Slay the stars. Archers shot nightly at the sky, and dined on what they hit by mistake.
Slay the stamp. The stamp was beheaded in the yard. Nothing has been approved since.

Store the grain for winter. The silos were filled, labeled and sensibly locked.
Store the rain for winter. Every drawer was filled with rain. The lower floors grew nervous.
Store the brain for winter. The cleverest actuary was put in a jar, and consulted on taxes.
Store the train for winter. The 8:15 was shut in the silo, and its passengers charged rent.
Share the grain for winter. Each desk received a small sack and a note signed by everyone.
Share the rain for winter. The roof was taken off, so that no floor should be left out.
Share the brain for winter. A rota was drawn up for thinking. Accounts had it on Tuesdays.
Share the train for winter. All ten thousand wintered in one carriage, and grew very close.
Adore the grain for winter. Each seed was named and sung to. Few could bear to eat one.
Adore the rain for winter. The granary stood open to the downpour, its keepers rapt and damp.
Adore the brain for winter. Offerings of oily fish were laid before a large, thoughtful brain.
Adore the train for winter. Pilgrims lined the platform, and the grain went into the firebox.
Stone the grain for winter. The harvest was publicly stoned. A little of it became flour.
Stone the rain for winter. Gravel was hurled at the clouds, which sulked and went elsewhere.
Stone the brain for winter. Thinking was driven out with rocks. Meetings became much shorter.
Stone the train for winter. The train was pelted until it stopped calling, and left its buffet.

Mend the dam in spring. The dam was mended, and the fields below stayed fields.
Mend the ram in spring. Engineers fitted a ram with iron horns. It prospered, and bit.
Mend the jam in spring. The Works reset ten tons of runny jam. The river was left to itself.
Mend the dame in spring. An elderly dame was restored to full working order, and took charge.
Vend the dam in spring. The dam was sold by the brick, at first to people downstream.
Vend the ram in spring. The same ram was sold every spring, and every summer walked home.
Vend the jam in spring. All the jam was put in machines that took the coins and kept the jam.
Vend the dame in spring. The dame was sold to a rival firm, which soon wrote begging letters.
Rend the dam in spring. The dam was torn open amid hymns. Fish were gathered on the stairs.
Rend the ram in spring. A ram was sacrificed at the sluice, and its entrails were minuted.
Rend the jam in spring. The jam was broken and passed among the people, who stuck together.
Rend the dame in spring. The dame's robes were torn up for relics, and her larder shared out.
Send for the dam in spring. The dam was summoned. It sent its regrets, and some sandbags.
Send for the ram in spring. A ram was called in as a consultant, and went straight at things.
Send for the jam in spring. Envoys went to the ends of the earth, and came back with damson.
Send for the dame in spring. The dame arrived by barge, and told everyone to wrap up warm.

Count the coins twice. The coins were counted twice, and the larger figure was used.
Count the cows twice. Accounts counted cows, and the herd doubled on paper and then in fact.
Count the crows twice. Grain was spread to keep the crows still. The total was held ominous.
Count the chins twice. A census found twenty thousand chins, and declared an age of plenty.
Court the coins twice. Accountants wrote sonnets to the petty cash, and took it dancing.
Court the cows twice. The cows were brought flowers. They ate them, and gave cream.
Court the crows twice. Suitors in black left buttons and cake on every window ledge.
Court the chins twice. Fortunes were lost on fine jawlines. There was a great deal of kissing.
Mount the coins twice. The reserves were nailed to a wall as trophies, and could not be spent.
Mount the cows twice. Accounts became a cavalry regiment, slow but self-catering.
Mount the crows twice. The lightest clerks were issued saddles, and fed the crows in hope.
Mount the chins twice. The chins of great auditors were cast in bronze and hung in the hall.
Hunt the coins twice. Coins were released in the park and shot at. The beaters got rabbits.
Hunt the cows twice. The hunt rode out after cows. It was not a long day.
Hunt the crows twice. The crows were driven from the corn, and into a series of pies.
Hunt the chins twice. Anyone with a spare chin was chased from the canteen. Food went further.

Lock the doors at night. The doors were locked, usually with everyone on the right side.
Lock the donors at night. Benefactors were kept in the vault until they felt generous.
Lock the doves at night. The doves were caged at dusk, and cooed the night shift to peace.
Lock the dolls at night. The dolls were locked up, put on the payroll, and found out by morning.
Mock the doors at night. Guards jeered at the doors, which hung open in shame. Mice came in.
Mock the donors at night. A nightly revue lampooned the donors. They left before dinner.
Mock the doves at night. The watch did cruel impressions of doves, who left their seed and went.
Mock the dolls at night. The dolls were heckled off the payroll. Their eyes followed people.
Rock the doors at night. The doors were swung gently until dawn, and the whole Office slept.
Rock the donors at night. Donors were rocked in great cradles, and signed things drowsily.
Rock the doves at night. Each guard was issued a dove and a lullaby. Crime ceased, embarrassed.
Rock the dolls at night. Huge guards sat up nursing dolls, and spoke at last of their feelings.
Flock to the doors at night. Multitudes kept vigil at the doors. Not even a mouse could pass.
Flock to the donors at night. The faithful massed on donors' lawns until paid to go away.
Flock to the doves at night. All went up to the dovecote with their suppers, and were at peace.
Flock to the dolls at night. Midnight crowds asked the dolls for guidance, and some got it.

Bake the bread at dawn. The corridors smelled of new bread, and people came in early.
Bake the dead at dawn. The canteen became a crematorium. It paid well, but lunch was quiet.
Bake the bream at dawn. There was bream for breakfast, always. The fishponds crept closer.
Bake the dread at dawn. The cooks rose at four to knead a nameless fear. It rose too.
Wake the bread at dawn. The sourdough was roused by gong, and tickets sold to watch it stir.
Wake the dead at dawn. The dead were recalled to their desks. They asked for no pension.
Wake the bream at dawn. A deacon waded out with a bell. The bream surrendered by the netful.
Wake the dread at dawn. Something under the canteen was woken daily. People paid to be excused.
Fake the bread at dawn. Loaves were made of shredded minutes, at a remarkable margin.
Fake the dead at dawn. Clerks took turns lying in state, and the insurers took turns paying.
Fake the bream at dawn. The bream was painted cardboard. It was widely thought an improvement.
Fake the dread at dawn. A man in a sheet replaced the real dread, and did a brisk trade in mugs.
Stake the bread at dawn. Loaves were impaled along the walls as a warning to other loaves.
Stake the dead at dawn. Cooks patrolled the crypt with skewers, and the living slept soundly.
Stake the bream at dawn. Bream on pikes marked the frontier. Nobody came near, nor wished to.
Stake the dread at dawn. The dread was run through with a kebab stick. Even Mondays were fine.

Bill the guests promptly. Visitors were given a biscuit, a lanyard and an invoice.
Bill the ghosts promptly. The ghosts were charged back rent, and paid in cold, old coins.
Bill the pests promptly. The rats were invoiced, and as customers expected to be fed.
Bill the gusts promptly. The wind was charged for passing, and worked it off at the mill.
Grill the guests promptly. Reception smelled of rosemary. Repeat business fell away.
Grill the ghosts promptly. Ghosts were seared on both sides. They made a very light lunch.
Grill the pests promptly. The vermin problem and the catering problem solved each other.
Grill the gusts promptly. Hot air was served on toast. Management had seconds.
Drill the guests promptly. Callers were marched round the lobby, and charged for the boots.
Drill the ghosts promptly. A phantom regiment paraded through the walls, terrifying the mice.
Drill the pests promptly. The rats learned to form squares, and took the pantry by noon.
Drill the gusts promptly. The winds were taught to blow in step. The flags looked magnificent.
Thrill the guests promptly. The lobby gained a trapeze and a free buffet. Nobody ever left.
Thrill the ghosts promptly. Costly seances were laid on for the ghosts, who had seen it all.
Thrill the pests promptly. A tiny funfair was built of cheese. Word spread among the rats.
Thrill the gusts promptly. Ten thousand kites were flown to amuse the wind. It brought friends.

Heed the board at all times. The board said to do more with less, and some of each was done.
Heed the boar at all times. A boar took the chair. Its strategy was truffles, and it worked.
Heed the beard at all times. Policy was read from the Chairman's beard, by scholars with combs.
Heed the bard at all times. The five-year plan was issued as a ballad. At last people knew it.
Feed the board at all times. The directors were fed through a hatch until they filled the room.
Feed the boar at all times. The boar grew to the size of a boardroom, and dug up the rest.
Feed the beard at all times. Soup was spooned into the great beard. It reached the third floor.
Feed the bard at all times. The bard sang for his supper, and was never allowed to stop eating.
Bleed the board at all times. Leeches were applied to the directors, who had met their match.
Bleed the boar at all times. The Office exported black pudding, and went without itself.
Bleed the beard at all times. The beard was tapped for tonic, which sold well to the bald.
Bleed the bard at all times. The bard's royalties were garnished. His later work is bitter.
Herd the board at all times. Collies moved the directors from pasture to pasture.
Herd the boar at all times. Strategists took to the oak woods with sticks, and came back fat.
Herd the beard at all times. Bearded men were gathered on the hill, and shorn each June.
Herd the bard at all times. Poets were kept in a paddock, where they improved the soil.

File the forms in order. The forms were filed, and could in principle be found.
File the worms in order. Worms were filed by length. The archive became excellent topsoil.
File the farms in order. The farms were moved into alphabetical order: apples, barley, cows.
File the forts in order. Every fort was indexed and garrisoned. Invaders had to cite a number.
Pile the forms in order. The in-tray grew a snow line. Terraces were farmed on its south face.
Pile the worms in order. A heap of worms was sold as compost. It would not stay in order.
Pile the farms in order. Farm was stacked on farm, nine high. It was hard on the lowest.
Pile the forts in order. Forts were set on forts, with an allotment on top of the highest.
Rile the forms in order. Archivists shouted at the forms, and wrote in the space left blank.
Rile the worms in order. The worms were taunted until they turned, and quit the fields.
Rile the farms in order. Raiders moved every gate and scarecrow. The farms withheld their eggs.
Rile the forts in order. Heralds insulted the Office's own forts, which resigned.
Fire the forms in order. The forms were shot from cannon. Many reached the right department.
Fire the worms in order. The worms were dismissed without references, and the soil went sour.
Fire the farms in order. The farms were burned for the insurance, from A to Z.
Fire the forts in order. The forts were let go, and the garrisons' wages saved.

Load the carts by noon. The surplus went to market, and came back as money.
Load the cats by noon. Cats were loaded with cream and sent out. They expensed everything.
Load the tarts by noon. The tarts were filled beyond all reason. Mice came from other counties.
Load the charts by noon. The charts were weighted until every line went up.
Laud the carts by noon. Carts were blessed at the gate, and sold at a premium, empty.
Laud the cats by noon. Hymns were sung to the cats, who felt that it was about time.
Laud the tarts by noon. A choir praised the pastry daily, and then ate the congregation's share.
Laud the charts by noon. The faithful bowed to the tide tables, and were never caught out.
Loot the carts by noon. Dispatch ambushed its own carts, which saved on the journey.
Loot the cats by noon. The cats' baskets were raided, yielding forty years of missing things.
Loot the tarts by noon. The tarts were stolen and fenced. A knave was sought.
Loot the charts by noon. The maps were sacked, and dug up wherever there was an X.
Lead the carts by noon. Scholars walked before the carts, and found a shorter way to market.
Lead the cats by noon. A degree was offered in leading cats. Nobody has yet graduated.
Lead the tarts by noon. Professors of leadership practiced on tarts, which showed promise.
Lead the charts by noon. Forecasters ran ahead of the charts, and were sometimes followed.

Hire the best at once. The best were hired, at a price, and mentioned it often.
Hire the beast at once. The beast interviewed well. It ate its line manager, and was promoted.
Hire the bees at once. Ninety thousand bees joined, and showed everyone up.
Hire the blest at once. Saints filled middle management, each with a different gospel.
Hide the best at once. Able people were put in cupboards, where rivals couldn't bid for them.
Hide the beast at once. The beast was put behind a screen, and its lunch order was canceled.
Hide the bees at once. The bees were hidden so well that the orchards never found them.
Hide the blest at once. Halos were covered with hats, and miracles booked as overtime.
Ride the best at once. Promotion meant carrying a colleague. The finest could jump fences.
Ride the beast at once. Recruits were strapped to the beast. Those who stayed on got dental.
Ride the bees at once. Very small saddles were ordered. The honey came by air, and angrily.
Ride the blest at once. Levitating saints were used as lifts. They bore it beautifully.
Wire the best at once. Top performers were connected to the grid, and the surplus sold.
Wire the beast at once. The beast was put on a treadmill. It lit nine floors, and hated them.
Wire the bees at once. The hives were wired to the exchange, and traded honey at great speed.
Wire the blest at once. Saints were wired in series, and their radiance was metered.

Keep the words forever. The words were kept, and people took comfort that they never changed.
Keep the swords forever. Every desk had its sword. Appraisals became brief and frank.
Keep the woods forever. Oaks were let through the carpet. There were mushrooms in Legal.
Keep the lords forever. A stock of lords was laid down, and rented out for openings.
Weep for the words forever. Mourners were retained to grieve for what the memo used to say.
Weep for the swords forever. Veterans wept over the armory, and sold the rust as a relic.
Weep for the woods forever. The Office wept for the trees it had copied on, and so watered more.
Weep for the lords forever. The lords, though in good health, paid to attend their own funerals.
Sweep the words forever. Fallen letters were swept up, studied, and sold to other firms.
Sweep the swords forever. The swords were swept under a rug, which people learned to go round.
Sweep the woods forever. The forest floor was made spotless, and the timber sold as clutter.
Sweep the lords forever. The lords were swept out, and their sofas searched for change.
Steep the words forever. Old copies were brewed as tea. Those who drank it spoke in policy.
Steep the swords forever. Swords were left in the soup for the iron. It had an edge to it.
Steep the woods forever. The whole forest was infused, and the river ran with a fine oolong.
Steep the lords forever. The lords sat in warm baths for life. The broth was sold as Earl Grey.

A Year in the Village

Good morning. Good morning to you. Good night, and good luck. Good dog! Good boy. Good girl. Good news travels fast. Good food is good for you. Home is where the cat is. Home is the best place to be. Home at last! Home again, and home for good. Gone are the days when we had a good bus. Gone with the wind, said the vicar, and he went to look for his hat.

Hello, my name is on the door. Hello world. Hello there, how are you today? I am very well, thank you. How was your day? It was a good day. What is your name? What time is it? Where are you? Where have you been? Where is my book? When are you coming home? Why is the goat in the kitchen? Who ate the cake? Can you help me? Can I have a cup of tea? Do you want to go home? Do you like it? Would you like some more? Will you marry me? Are you there? Is it going to rain? Did you see that? Have you seen my socks?

I am home. I am at home. I am going home. I am on my way home. I am on the bus. I am in the garden. I am in a good mood. I am sorry I am late. I am so happy to see you. I am an old man with an old dog. I want to go home. I want a good book and a warm bed. I want to be a good cook. I have a cat and a dog. I have a good idea. I have no idea. I have gone to the pub. I have to go now. I hate the rain. I hate to say it. I gave the dog a bone. I gave her a kiss. I love you. I love my cat. I love to cook. I love a good book. I like the sea. I need a cup of tea. I need to go to bed. I think it is a good thing. I think you are right. I know what you mean. I hope you are well. I will be home soon. I will call you in the morning. I will see you at the pub. I might go to bed. I might be late. I can see the sea from my room. I saw a cat on the roof. I ate the last pie. I read a book last night. I lost my hat in the wind. I don't know. I don't want to go. I don't think so. I can't find my keys. I didn't say that. I'm on my way. I'm not sure. I'll be there soon. I've never seen a pig so happy.

The cat is on the bed. The cat sat on the mat. The cat ate the fish. The cat has gone to sleep in the sun. My cat is a good cat. The bat is in the barn. A bat flew out of the church at night. The bat sat in the dark and said nothing. The act was over by nine. We caught the cat in the act. The dog is in the garden. The dog ate my homework. The dog has a sore paw. My dog loves the snow. The fog is on the hill. The fog came in from the sea. We lost the dog in the fog. A bee is in my room. The bee sat on the rose. The bed is too cold. Add the eggs and a cup of milk.

The cook is in the kitchen. The cook has gone home. The cook made a cake for the king. Never kiss the cook when the soup is on. The book is on the table. The book was better than the film. Book a room for the night. Cook the fish in a hot pan. Cool the pie on the wall. It is cool in the barn. The chef is an aged man with a lisp. The aide to the mayor has a good hood on his coat. The horse has a bad hoof. The hood of the car is hot. Put your hood up, it is going to rain. A good home is hard to find.

We went to the pub for a pint. A pint of beer, please. He had a pint and went home. There was a riot at the cake sale. A riot of roses grew by the gate. She had a shot at the prize. The rum is gone. The sun is out. The sun is hot today. We run to the bus. We sat in the sun and had a cup of rum. That was a bad pun. The sum is wrong. The pub is by the church. The bus is late again. The cup is on the shelf. We took the bus to town. A glass of wine is good with fish. The wine is in the shed. The wind is in the trees. The wind blew the roof off. Pour the wine and pass the soup. The soup is too hot. The milk is sour. The water is cold. The waves are high. A glass of water, please. The waves came over the wall.

The boys are in the field. The cows are in the road. The boys play football after school. The cows come home at night. The girls tie bows on the cows. The sheep are on the hill. The sheep have gone over the wall. The rider fell in the pond. She rides the pony to school. Both sides of the road are wet. The pony is in the barn. The snow is on the ground. We play in the snow. The snow fell all night. She has a little pony and a little lamb. The calf is in the field. The calf ate the cake. The bald man will bake a cake. We bake bread in the morning. I was not able to eat the cake. A piece of cake is good for the soul. The pig is in the mud. The rig is out at sea. The pig ate the pie. She is a good friend. She said she was on her way. She has gone to the shop. She gave me a kiss on the lips. She loves me. She loves me not. Her lover is a baker. The baker sells cakes and pies. My lips are cold. A kiss is just a kiss. We got rid of the mice. The mice are in the kitchen. The mice ate the cheese. It is nice to see you. Have a nice day. What a nice man he is.

He is a good man. He is in the garden. He was at home all day. He has a big nose. He said he would come. He will be here soon. He gave me a book. He went to bed. He can cook. If you go, I will go too. If it is cold, we will stay at home. If the sun is out, we can go for a walk. If he is late, we will eat his dinner. If I were you, I would run. If only I had more time. Tell me more. One more pint, and then home. Nope, not for me. Give me a kiss. Call me when you get home. Come with me. Wait for me at the gate. Let me know if you need me. One of the cows is missing. All of us are going. No one is home. No, thank you. No more cake for you. There is no time. There is no place like home. On the way home we saw a fox. On Sunday we go to church. In the morning we go to work. In the end it was all good. Go home. Go to bed. Go on, have some more. Go away! Let us go to the sea. Let's go home. We must go in now.

My socks are wet. The rocks are wet. He put his socks in the oven. We sat on the rocks by the sea. I found a rock in my shoe. I lost a sock in the wash. The roses are red. The ropes are on the boat. He gave her a dozen roses. The mayor poses for a picture. The rose is in the garden. The pope is on the radio. Pull the rope and ring the bell. A pea rolled under the bed. The sea is calm tonight. We swim in the sea. The fish is on the dish. The dish ran away with the spoon. We had fish and chips for tea. The duck is on the pond. Eat your dinner. We eat at six. The fat cat will eat anything. Don't kick the dog. Don't lick the spoon. The cows lick the gate. We had a snack on the train. The waves smack the boat. The rain is on the roof. The rain has gone. It is a pain in the neck. The pain has gone. The room is cold. See you soon. See you at home. See you later. See you tomorrow. The red bus has gone. The moon is up. We meet at noon. The moon is made of cheese. The night is young. It might rain in the night. We had a good night. With all his might he threw the ball. Please call the vet. The ball is in the pond.

My mum is a good cook. My mom is at work. My dad is in the shed. The nun is on the bus. A nun came to tea with my mum. My brother has a new job. My sister lives in the city. My friend is coming to dinner. My wife is the mayor. My husband is asleep. My son has a cold. My daughter can sing. My mother and father are on holiday. Our house is at the end of the lane. The lake is full of fish. The lame duck swam in the lake. The baby is asleep in her room. The children are at school. The teacher has a kind face. The doctor will see you now. That is very kind of you. What kind of dog is that? We stood in a line. Put a lime in the rum. The king is in the castle. The queen is in the garden. The vicar is in the pub. A gnu got out of the zoo. The gnu is in the garden. I got a letter from my aunt. We got home late. It is too hot to work.

We are going to the pub. We are home. We have a good time. We have no milk. We will see. We were in the garden all day. We'll be home by ten. We're nearly there. All is well. Well done! They are good people. They have gone home. They said it would snow. They were very kind to me. You are my best friend. You have a nice home. You can stay the night. You look good in that hat. You should go to bed. You're very welcome. It is time to go home. It is a good book. It was a dark and stormy night. It's a lovely day. That's a good idea. This is a good home. This is my first note. This is the best day of my life. There is a cat in the hat. There are mice in the barn. These are my socks. These things happen. Then we went home. Give them a call. I saw them at the shop, and then I saw them at the pub. Thank you for the cake. Thanks for a good night. Please come home. Please feed the cat. Remember to buy milk, eggs and bread. Don't forget to pay the baker. What did you say? Pay the man. The fish is raw. A ray of sun came in. Happy birthday to you. Once upon a time there was a little pig. The quick brown fox jumps over the lazy dog. To be or not to be, that is the question.

Take care of the dog. I don't care. The case is on the bed. Send me a card. The king wore a red cape. The trees are bare. We have an acre of mud at the base of the hill. The past is the past. It is part of the plan. The cart is in the barn. The cars are in the road. The bars are shut. I have a pear for lunch. Sit at the rear of the bus. The dog has a cold ear. It is not far to go. We saw a star. It was a long time ago. Put it in the bin. The wasp is in the jam. Ask the vicar. The toad is in the hole. The tofu is in the pan. I cannot undo the knot. The game is over. Give me your hand. The band will play all night. The cane is by the door. He came home with a goose. The goose is in the house. The home team won. The hens are in the yard. The gems are in the box. Select the best apples and reject the rest. The pest is in the shed. I need a rest. The test is on Monday. His vest is on the line. The beast is in the cave. The kids are in bed. The lids are on the jars. She had tears in her eyes. The pears are ripe. He wears a wig. It has been years. The tie is too tight. The toast is burnt. We work all week. The fire is warm. The news is dire. I made a mess. The maid has the mail. The nail is in the wall. The cake is in the oven. My feet are cold. The deer is in the wood. My dear friend, come in. Have no fear. The bear is in the wood. The beard was a mistake.

Some other words that we use

about; above; across; actually; after; afternoon; against; air; almost; alone; along; already; also; always; amazing; angry; animal; another; answer; any; anyone; apple; arm; around; arrive; art; as; autumn; awake; awful; back; bag; banana; bank; bath; beach; beautiful; because; become; before; begin; behind; believe; below; between; bike; bird; bit; black; blue; body; boring; born; boss; bottle; brain; brave; break; breakfast; bridge; bright; bring; broken; build; busy; but; butter; called; car; careful; carry; catch; chair; chance; change; cheap; check; chicken; child; chocolate; choose; class; clean; clear; clever; clock; close; clothes; cloud; coffee; color; computer; cookie; corner; could; country; course; cow; crazy; cry; curious; cut; dance; date; dead; deaf; deep; different; difficult; does; doesn't; doing; down; dragon; draw; dream; dress; drink; drive; drop; dry; during; each; early; earth; easy; egg; eight; either; elephant; else; empty; enjoy; enough; even; evening; ever; every; everyone; everything; eye; fact; fall; family; farm; favorite; feel; felt; few; fight; fine; finish; five; floor; flower; fly; follow; foot; forest; forgot; four; free; fresh; Friday; friends; frog; front; fruit; fun; funny; future; getting; ghost; gift; glad; goes; gold; goodbye; great; green; grow; guess; hair; half; having; head; hear; heard; heart; heavy; hey; hi; him; hold; hour; huge; hungry; hurry; hurt; ice; important; inside; interesting; into; isn't; its; join; joke; juice; jump; keep; key; keyboard; kitten; knew; large; laugh; learn; least; leave; left; leg; lemon; less; letters; light; lion; list; listen; live; looking; looks; lot; loud; low; mad; magic; make; makes; making; many; matter; may; maybe; meeting; message; middle; mind; mine; minute; minutes; miss; moment; money; monkey; month; most; mountain; mouse; mouth; move; movie; much; music; myself; near; next; nobody; noise; notepad; number; ocean; office; often; oh; ok; okay; open; orange; outside; own; page; paint; paper; park; party; perfect; perhaps; person; phone; pick; pink; pizza; plant; poem; point; poor; pretty; probably; problem; promise; proud; puppy; purple; push; quiet; quite; rabbit; rat; rather; reading; ready; real; really; reason; rice; rich; ride; river; robot; round; running; sad; safe; salad; salt; same; sandwich; Saturday; says; second; secret; seem; sentence; seven; shall; share; ship; shirt; shoes; short; show; sick; side; silly; simple; since; sky; slow; slowly; small; smell; smile; soft; someone; something; sometimes; song; sound; space; speak; spell; spring; stand; start; station; still; stop; store; story; strange; street; strong; sugar; summer; supper; sweet; talk; tall; taste; terrible; text; their; thinking; those; though; thought; three; through; Thursday; tiger; tiny; tired; together; told; tree; trip; trouble; true; try; trying; Tuesday; turn; twice; two; type; typing; uncle; understand; until; used; visit; voice; waiting; wake; wanted; wants; wasn't; watch; wear; weather; Wednesday; weekend; which; while; white; whole; wild; win; window; winter; wish; without; wolf; woman; women; won't; wonder; wonderful; word; working; worry; write; writing; wrote; yellow; yes; yesterday; yet; yours; yourself.

== Bulletin ==
Beijing smog bulletin, from Friday (8 January) morning through Saturday (9 January) night.
Pollution will be severe in the south from Friday evening through Saturday afternoon.
Orange alert for the south from Friday afternoon through Saturday afternoon.
Everyone there should avoid exercise outdoors, and wear a mask outside.
Yellow alert for the urban districts from Friday evening through Saturday afternoon.
Children, older people and anyone with heart or lung disease there should stay indoors.
It will be low in the urban districts, Fangshan, Tongzhou, Shunyi, Changping, Mentougou and Pinggu on Friday morning.
It will build to heavy levels in the urban districts from Friday evening through Saturday afternoon.
It will build to light levels in Shunyi, Changping, Mentougou and Pinggu on Friday evening.
It will build to moderate levels in Shunyi, Changping, Mentougou and Pinggu from Friday night through Saturday morning.
It will build to light levels in the far north from Friday night through Saturday morning.
It will have eased to light levels in Shunyi, Changping, Mentougou and Pinggu on Saturday afternoon.
It will have eased to minimal levels in all districts on Saturday night.

== Radio script ==
Here is the smog forecast for Beijing. Expect severe pollution in the south from Friday evening through Saturday afternoon. Orange alert for the south from Friday afternoon through Saturday afternoon. If you're there, wear a mask outside. Yellow alert for the urban districts from Friday evening through Saturday afternoon. If you're there, limit your time outdoors. In the urban districts, it builds to heavy from Friday evening through Saturday afternoon. In Shunyi, Changping, Mentougou and Pinggu, it builds to moderate from Friday night through Saturday morning. In the far north, it builds to light from Friday night through Saturday morning. That's the smog forecast.

== District messages ==
Dongcheng smog: heavy from Friday evening through Saturday afternoon. Yellow alert from Friday evening through Saturday afternoon. Limit time outdoors.
Xicheng smog: heavy from Friday evening through Saturday afternoon. Yellow alert from Friday evening through Saturday afternoon. Limit time outdoors.
Chaoyang smog: heavy from Friday evening through Saturday afternoon. Yellow alert from Friday evening through Saturday afternoon. Limit time outdoors.
Haidian smog: heavy from Friday night through Saturday afternoon. Yellow alert from Friday night through Saturday afternoon. Limit time outdoors.
Fengtai smog: heavy from Friday evening through Saturday afternoon. Yellow alert from Friday evening through Saturday afternoon. Limit time outdoors.
Shijingshan smog: heavy from Friday night through Saturday morning. Yellow alert from Friday night through Saturday morning. Limit time outdoors.
Fangshan smog: severe from Friday evening through Saturday afternoon. Orange alert from Friday afternoon through Saturday afternoon. Wear a mask outside.
Daxing smog: severe from Friday evening through Saturday afternoon. Orange alert from Friday afternoon through Saturday afternoon. Wear a mask outside.
Tongzhou smog: severe from Friday evening through Saturday afternoon. Orange alert from Friday afternoon through Saturday afternoon. Wear a mask outside.
Shunyi smog: moderate from Friday night through Saturday morning. Up to light on Friday evening. Down to minimal from Saturday evening through Saturday night.
Changping smog: moderate from Friday night through Saturday morning. Down to minimal from Saturday evening through Saturday night.
Mentougou smog: moderate from Friday night through Saturday morning. Down to minimal from Saturday evening through Saturday night.
Pinggu smog: moderate from Friday night through Saturday morning. Up to light on Friday evening. Down to minimal from Saturday evening through Saturday night.
Huairou smog: light from Friday night through Saturday morning. Down to minimal from Saturday evening through Saturday night.
Miyun smog: light from Friday night through Saturday morning. Down to minimal from Saturday evening through Saturday night.
Yanqing smog: light from Friday night through Saturday morning. Down to minimal from Saturday evening through Saturday night.

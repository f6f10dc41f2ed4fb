== Bulletin ==
Beijing smog bulletin, from Friday (8 January) morning through Saturday (9 January) night.
Pollution will be severe in the south from Friday evening through Saturday afternoon.
It will be low in the urban districts, Fangshan, Tongzhou, Shunyi, Changping, Mentougou and Pinggu on Friday morning.
It will be low in the far north from Friday morning through Friday evening.
It will build to heavy levels in the south on Friday afternoon.
It will build to moderate levels in Chaoyang and Fengtai on Friday afternoon.
It will build to heavy levels in the urban districts from Friday evening through Saturday afternoon.
It will build to light levels in Shunyi, Changping, Mentougou and Pinggu on Friday evening.
It will build to moderate levels in Shunyi, Changping, Mentougou and Pinggu from Friday night through Saturday morning.
It will build to light levels in the far north from Friday night through Saturday morning.
It will have eased to light levels in Shunyi, Changping, Mentougou and Pinggu on Saturday afternoon.
It will have eased to low levels in the far north on Saturday afternoon.
It will have eased to minimal levels in all districts on Saturday night.

== Radio script ==
Here is the smog forecast for Beijing. Expect severe pollution in the south from Friday evening through Saturday afternoon. In the urban districts, Fangshan, Tongzhou, Shunyi, Changping, Mentougou and Pinggu, it's low on Friday morning. In the urban districts, it builds to heavy from Friday evening through Saturday afternoon. In Shunyi, Changping, Mentougou and Pinggu, it builds to light on Friday evening. In Shunyi, Changping, Mentougou and Pinggu, it builds to moderate from Friday night through Saturday morning. In the far north, it builds to light from Friday night through Saturday morning. In all districts, it's down to minimal on Saturday night. That's the smog forecast.

== District messages ==
Dongcheng smog: heavy from Friday evening through Saturday afternoon. Down to minimal from Saturday evening through Saturday night.
Xicheng smog: heavy from Friday evening through Saturday afternoon. Down to minimal from Saturday evening through Saturday night.
Chaoyang smog: heavy from Friday evening through Saturday afternoon. Down to minimal from Saturday evening through Saturday night.
Haidian smog: heavy from Friday night through Saturday afternoon. Down to minimal from Saturday evening through Saturday night.
Fengtai smog: heavy from Friday evening through Saturday afternoon. Down to minimal from Saturday evening through Saturday night.
Shijingshan smog: heavy from Friday night through Saturday morning. Down to minimal from Saturday evening through Saturday night.
Fangshan smog: severe from Friday evening through Saturday afternoon. Down to minimal from Saturday evening through Saturday night.
Daxing smog: severe from Friday evening through Saturday afternoon. Building to heavy on Friday afternoon. Down to minimal on Saturday night.
Tongzhou smog: severe from Friday evening through Saturday afternoon. Building to heavy on Friday afternoon. Down to minimal on Saturday night.
Shunyi smog: moderate from Friday night through Saturday morning. Up to light on Friday evening. Down to minimal from Saturday evening through Saturday night.
Changping smog: moderate from Friday night through Saturday morning. Down to minimal from Saturday evening through Saturday night.
Mentougou smog: moderate from Friday night through Saturday morning. Down to minimal from Saturday evening through Saturday night.
Pinggu smog: moderate from Friday night through Saturday morning. Up to light on Friday evening. Down to minimal from Saturday evening through Saturday night.
Huairou smog: light from Friday night through Saturday morning. Down to minimal from Saturday evening through Saturday night.
Miyun smog: light from Friday night through Saturday morning. Down to minimal from Saturday evening through Saturday night.
Yanqing smog: light from Friday night through Saturday morning. Down to minimal from Saturday evening through Saturday night.

{"now":30300,"tank":{"capacity":150000,"levels":{"start":60,"stop":90},"water":[{"liters":279,"pumped_at":27311},{"liters":600,"pumped_at":27312},{"liters":600,"pumped_at":27313},{"liters":600,"pumped_at":27314},{"liters":600,"pumped_at":27315},{"liters":600,"pumped_at":27316},{"liters":600,"pumped_at":27317},{"liters":600,"pumped_at":27318},{"liters":600,"pumped_at":27319},{"liters":600,"pumped_at":27320},{"liters":600,"pumped_at":27321},{"liters":600,"pumped_at":27322},{"liters":600,"pumped_at":27323},{"liters":600,"pumped_at":27324},{"liters":600,"pumped_at":27325},{"liters":600,"pumped_at":27326},{"liters":600,"pumped_at":27327},{"liters":600,"pumped_at":27328},{"liters":600,"pumped_at":27329},{"liters":600,"pumped_at":27330},{"liters":600,"pumped_at":27331},{"liters":600,"pumped_at":27332},{"liters":600,"pumped_at":27333},{"liters":600,"pumped_at":27334},{"liters":600,"pumped_at":27335},{"liters":600,"pumped_at":27336},{"liters":600,"pumped_at":27337},{"liters":600,"pumped_at":27338},{"liters":600,"pumped_at":27339},{"liters":600,"pumped_at":27340},{"liters":600,"pumped_at":27341},{"liters":600,"pumped_at":27342},{"liters":600,"pumped_at":27343},{"liters":600,"pumped_at":27344},{"liters":600,"pumped_at":27345},{"liters":600,"pumped_at":27346},{"liters":600,"pumped_at":27347},{"liters":600,"pumped_at":27348},{"liters":600,"pumped_at":27349},{"liters":600,"pumped_at":27350},{"liters":600,"pumped_at":27351},{"liters":600,"pumped_at":27352},{"liters":600,"pumped_at":27353},{"liters":600,"pumped_at":27354},{"liters":600,"pumped_at":27355},{"liters":600,"pumped_at":27356},{"liters":600,"pumped_at":27357},{"liters":600,"pumped_at":27358},{"liters":600,"pumped_at":27359},{"liters":600,"pumped_at":27360},{"liters":600,"pumped_at":27361},{"liters":600,"pumped_at":27362},{"liters":600,"pumped_at":27363},{"liters":200,"pumped_at":27364},{"liters":600,"pumped_at":28727},{"liters":600,"pumped_at":28728},{"liters":600,"pumped_at":28729},{"liters":600,"pumped_at":28730},{"liters":600,"pumped_at":28731},{"liters":600,"pumped_at":28732},{"liters":600,"pumped_at":28733},{"liters":600,"pumped_at":28734},{"liters":600,"pumped_at":28735},{"liters":600,"pumped_at":28736},{"liters":600,"pumped_at":28737},{"liters":600,"pumped_at":28738},{"liters":600,"pumped_at":28739},{"liters":600,"pumped_at":28740},{"liters":600,"pumped_at":28741},{"liters":600,"pumped_at":28742},{"liters":600,"pumped_at":28743},{"liters":600,"pumped_at":28744},{"liters":600,"pumped_at":28745},{"liters":600,"pumped_at":28746},{"liters":600,"pumped_at":28747},{"liters":600,"pumped_at":28748},{"liters":600,"pumped_at":28749},{"liters":600,"pumped_at":28750},{"liters":600,"pumped_at":28751},{"liters":600,"pumped_at":28752},{"liters":600,"pumped_at":28753},{"liters":600,"pumped_at":28754},{"liters":600,"pumped_at":28755},{"liters":600,"pumped_at":28756},{"liters":600,"pumped_at":28757},{"liters":600,"pumped_at":28758},{"liters":600,"pumped_at":28759},{"liters":600,"pumped_at":28760},{"liters":600,"pumped_at":28761},{"liters":600,"pumped_at":28762},{"liters":600,"pumped_at":28763},{"liters":600,"pumped_at":28764},{"liters":600,"pumped_at":28765},{"liters":600,"pumped_at":28766},{"liters":600,"pumped_at":28767},{"liters":600,"pumped_at":28768},{"liters":600,"pumped_at":28769},{"liters":600,"pumped_at":28770},{"liters":600,"pumped_at":28771},{"liters":600,"pumped_at":28772},{"liters":600,"pumped_at":28773},{"liters":600,"pumped_at":28774},{"liters":600,"pumped_at":28775},{"liters":600,"pumped_at":28776},{"liters":600,"pumped_at":28777},{"liters":600,"pumped_at":28778},{"liters":600,"pumped_at":28779},{"liters":600,"pumped_at":28780},{"liters":600,"pumped_at":28781},{"liters":600,"pumped_at":28782},{"liters":600,"pumped_at":28783},{"liters":600,"pumped_at":28784},{"liters":600,"pumped_at":28785},{"liters":600,"pumped_at":28786},{"liters":600,"pumped_at":28787},{"liters":600,"pumped_at":28788},{"liters":600,"pumped_at":28789},{"liters":600,"pumped_at":28790},{"liters":600,"pumped_at":28791},{"liters":600,"pumped_at":28792},{"liters":600,"pumped_at":28793},{"liters":600,"pumped_at":28794},{"liters":600,"pumped_at":28795},{"liters":600,"pumped_at":28796},{"liters":600,"pumped_at":28797},{"liters":600,"pumped_at":28798},{"liters":600,"pumped_at":28799},{"liters":600,"pumped_at":28800},{"liters":600,"pumped_at":28801},{"liters":600,"pumped_at":28802},{"liters":600,"pumped_at":28803},{"liters":200,"pumped_at":28804},{"liters":600,"pumped_at":30167},{"liters":600,"pumped_at":30168},{"liters":600,"pumped_at":30169},{"liters":600,"pumped_at":30170},{"liters":600,"pumped_at":30171},{"liters":600,"pumped_at":30172},{"liters":600,"pumped_at":30173},{"liters":600,"pumped_at":30174},{"liters":600,"pumped_at":30175},{"liters":600,"pumped_at":30176},{"liters":600,"pumped_at":30177},{"liters":600,"pumped_at":30178},{"liters":600,"pumped_at":30179},{"liters":600,"pumped_at":30180},{"liters":600,"pumped_at":30181},{"liters":600,"pumped_at":30182},{"liters":600,"pumped_at":30183},{"liters":600,"pumped_at":30184},{"liters":600,"pumped_at":30185},{"liters":600,"pumped_at":30186},{"liters":600,"pumped_at":30187},{"liters":600,"pumped_at":30188},{"liters":600,"pumped_at":30189},{"liters":600,"pumped_at":30190},{"liters":600,"pumped_at":30191},{"liters":600,"pumped_at":30192},{"liters":600,"pumped_at":30193},{"liters":600,"pumped_at":30194},{"liters":600,"pumped_at":30195},{"liters":600,"pumped_at":30196},{"liters":600,"pumped_at":30197},{"liters":600,"pumped_at":30198},{"liters":600,"pumped_at":30199},{"liters":600,"pumped_at":30200},{"liters":600,"pumped_at":30201},{"liters":600,"pumped_at":30202},{"liters":600,"pumped_at":30203},{"liters":600,"pumped_at":30204},{"liters":600,"pumped_at":30205},{"liters":600,"pumped_at":30206},{"liters":600,"pumped_at":30207},{"liters":600,"pumped_at":30208},{"liters":600,"pumped_at":30209},{"liters":600,"pumped_at":30210},{"liters":600,"pumped_at":30211},{"liters":600,"pumped_at":30212},{"liters":600,"pumped_at":30213},{"liters":600,"pumped_at":30214},{"liters":600,"pumped_at":30215},{"liters":600,"pumped_at":30216},{"liters":600,"pumped_at":30217},{"liters":600,"pumped_at":30218},{"liters":600,"pumped_at":30219},{"liters":600,"pumped_at":30220},{"liters":600,"pumped_at":30221},{"liters":600,"pumped_at":30222},{"liters":600,"pumped_at":30223},{"liters":600,"pumped_at":30224},{"liters":600,"pumped_at":30225},{"liters":600,"pumped_at":30226},{"liters":600,"pumped_at":30227},{"liters":600,"pumped_at":30228},{"liters":600,"pumped_at":30229},{"liters":600,"pumped_at":30230},{"liters":600,"pumped_at":30231},{"liters":600,"pumped_at":30232},{"liters":600,"pumped_at":30233},{"liters":600,"pumped_at":30234},{"liters":600,"pumped_at":30235},{"liters":600,"pumped_at":30236},{"liters":600,"pumped_at":30237},{"liters":600,"pumped_at":30238},{"liters":600,"pumped_at":30239},{"liters":600,"pumped_at":30240},{"liters":600,"pumped_at":30241},{"liters":600,"pumped_at":30242},{"liters":600,"pumped_at":30243},{"liters":600,"pumped_at":30244},{"liters":600,"pumped_at":30245},{"liters":600,"pumped_at":30246},{"liters":600,"pumped_at":30247},{"liters":600,"pumped_at":30248},{"liters":600,"pumped_at":30249},{"liters":600,"pumped_at":30250},{"liters":600,"pumped_at":30251},{"liters":600,"pumped_at":30252},{"liters":600,"pumped_at":30253},{"liters":600,"pumped_at":30254},{"liters":600,"pumped_at":30255},{"liters":600,"pumped_at":30256},{"liters":600,"pumped_at":30257},{"liters":600,"pumped_at":30258},{"liters":600,"pumped_at":30259},{"liters":600,"pumped_at":30260},{"liters":161,"pumped_at":30261}],"is_pumping":false,"has_power":true,"topped_up":0},"mains":{"pipes":[{"feeder":"tank","water":[{"liters":104,"pumped_at":27295},{"liters":600,"pumped_at":27296},{"liters":600,"pumped_at":27297},{"liters":600,"pumped_at":27298},{"liters":600,"pumped_at":27299},{"liters":600,"pumped_at":27300},{"liters":600,"pumped_at":27301},{"liters":600,"pumped_at":27302},{"liters":600,"pumped_at":27303},{"liters":600,"pumped_at":27304},{"liters":600,"pumped_at":27305},{"liters":600,"pumped_at":27306},{"liters":600,"pumped_at":27307},{"liters":600,"pumped_at":27308},{"liters":600,"pumped_at":27309},{"liters":600,"pumped_at":27310},{"liters":321,"pumped_at":27311}],"passed":1032074},{"feeder":{"end_of":0},"water":[{"liters":125,"pumped_at":25919},{"liters":597,"pumped_at":25920},{"liters":600,"pumped_at":25921},{"liters":597,"pumped_at":25922},{"liters":598,"pumped_at":25923},{"liters":200,"pumped_at":25924},{"liters":600,"pumped_at":27287},{"liters":597,"pumped_at":27288},{"liters":600,"pumped_at":27289},{"liters":597,"pumped_at":27290},{"liters":597,"pumped_at":27291},{"liters":600,"pumped_at":27292},{"liters":597,"pumped_at":27293},{"liters":600,"pumped_at":27294},{"liters":349,"pumped_at":27295}],"passed":719685},{"feeder":{"end_of":1},"water":[{"liters":294,"pumped_at":25908},{"liters":416,"pumped_at":25909},{"liters":417,"pumped_at":25910},{"liters":404,"pumped_at":25911},{"liters":418,"pumped_at":25912},{"liters":404,"pumped_at":25913},{"liters":413,"pumped_at":25914},{"liters":490,"pumped_at":25915},{"liters":600,"pumped_at":25916},{"liters":593,"pumped_at":25917},{"liters":597,"pumped_at":25918},{"liters":255,"pumped_at":25919}],"passed":245115},{"feeder":{"end_of":2},"water":[{"liters":102,"pumped_at":25879},{"liters":130,"pumped_at":25880},{"liters":142,"pumped_at":25881},{"liters":130,"pumped_at":25882},{"liters":141,"pumped_at":25883},{"liters":128,"pumped_at":25884},{"liters":134,"pumped_at":25885},{"liters":133,"pumped_at":25886},{"liters":132,"pumped_at":25887},{"liters":138,"pumped_at":25888},{"liters":134,"pumped_at":25889},{"liters":139,"pumped_at":25890},{"liters":134,"pumped_at":25891},{"liters":130,"pumped_at":25892},{"liters":136,"pumped_at":25893},{"liters":133,"pumped_at":25894},{"liters":133,"pumped_at":25895},{"liters":250,"pumped_at":25896},{"liters":419,"pumped_at":25897},{"liters":408,"pumped_at":25898},{"liters":408,"pumped_at":25899},{"liters":419,"pumped_at":25900},{"liters":401,"pumped_at":25901},{"liters":419,"pumped_at":25902},{"liters":405,"pumped_at":25903},{"liters":412,"pumped_at":25904},{"liters":414,"pumped_at":25905},{"liters":412,"pumped_at":25906},{"liters":413,"pumped_at":25907},{"liters":40,"pumped_at":25908}],"passed":86760},{"feeder":{"end_of":0},"water":[{"liters":85,"pumped_at":25899},{"liters":109,"pumped_at":25900},{"liters":120,"pumped_at":25901},{"liters":110,"pumped_at":25902},{"liters":118,"pumped_at":25903},{"liters":113,"pumped_at":25904},{"liters":113,"pumped_at":25905},{"liters":113,"pumped_at":25906},{"liters":116,"pumped_at":25907},{"liters":113,"pumped_at":25908},{"liters":112,"pumped_at":25909},{"liters":112,"pumped_at":25910},{"liters":117,"pumped_at":25911},{"liters":111,"pumped_at":25912},{"liters":117,"pumped_at":25913},{"liters":114,"pumped_at":25914},{"liters":65,"pumped_at":25915},{"liters":1,"pumped_at":25917},{"liters":2,"pumped_at":25918},{"liters":2,"pumped_at":25920},{"liters":2,"pumped_at":25922},{"liters":1,"pumped_at":25923},{"liters":2,"pumped_at":27288},{"liters":2,"pumped_at":27290},{"liters":2,"pumped_at":27291},{"liters":1,"pumped_at":27293},{"liters":90,"pumped_at":27295}],"passed":184905},{"feeder":{"end_of":1},"water":[{"liters":38,"pumped_at":24474},{"liters":89,"pumped_at":24475},{"liters":91,"pumped_at":24476},{"liters":87,"pumped_at":24477},{"liters":85,"pumped_at":24478},{"liters":89,"pumped_at":24479},{"liters":87,"pumped_at":24480},{"liters":90,"pumped_at":24481},{"liters":86,"pumped_at":24482},{"liters":87,"pumped_at":24483},{"liters":31,"pumped_at":24484},{"liters":90,"pumped_at":25847},{"liters":88,"pumped_at":25848},{"liters":91,"pumped_at":25849},{"liters":82,"pumped_at":25850},{"liters":88,"pumped_at":25851},{"liters":88,"pumped_at":25852},{"liters":90,"pumped_at":25853},{"liters":89,"pumped_at":25854},{"liters":86,"pumped_at":25855},{"liters":88,"pumped_at":25856},{"liters":89,"pumped_at":25857},{"liters":86,"pumped_at":25858},{"liters":90,"pumped_at":25859},{"liters":88,"pumped_at":25860},{"liters":87,"pumped_at":25861},{"liters":86,"pumped_at":25862},{"liters":90,"pumped_at":25863},{"liters":89,"pumped_at":25864},{"liters":85,"pumped_at":25865},{"liters":91,"pumped_at":25866},{"liters":85,"pumped_at":25867},{"liters":89,"pumped_at":25868},{"liters":89,"pumped_at":25869},{"liters":88,"pumped_at":25870},{"liters":90,"pumped_at":25871},{"liters":87,"pumped_at":25872},{"liters":86,"pumped_at":25873},{"liters":85,"pumped_at":25874},{"liters":94,"pumped_at":25875},{"liters":85,"pumped_at":25876},{"liters":85,"pumped_at":25877},{"liters":93,"pumped_at":25878},{"liters":88,"pumped_at":25879},{"liters":84,"pumped_at":25880},{"liters":91,"pumped_at":25881},{"liters":87,"pumped_at":25882},{"liters":84,"pumped_at":25883},{"liters":92,"pumped_at":25884},{"liters":88,"pumped_at":25885},{"liters":86,"pumped_at":25886},{"liters":88,"pumped_at":25887},{"liters":89,"pumped_at":25888},{"liters":89,"pumped_at":25889},{"liters":88,"pumped_at":25890},{"liters":89,"pumped_at":25891},{"liters":86,"pumped_at":25892},{"liters":88,"pumped_at":25893},{"liters":88,"pumped_at":25894},{"liters":85,"pumped_at":25895},{"liters":54,"pumped_at":25896},{"liters":1,"pumped_at":25901},{"liters":1,"pumped_at":25903},{"liters":1,"pumped_at":25906},{"liters":2,"pumped_at":25908},{"liters":1,"pumped_at":25911},{"liters":2,"pumped_at":25913},{"liters":1,"pumped_at":25915},{"liters":2,"pumped_at":25917},{"liters":69,"pumped_at":25919}],"passed":150047},{"feeder":{"end_of":5},"water":[{"liters":16,"pumped_at":21572},{"liters":15,"pumped_at":21573},{"liters":15,"pumped_at":21574},{"liters":15,"pumped_at":21575},{"liters":17,"pumped_at":21576},{"liters":15,"pumped_at":21577},{"liters":16,"pumped_at":21578},{"liters":15,"pumped_at":21579},{"liters":15,"pumped_at":21580},{"liters":16,"pumped_at":21581},{"liters":16,"pumped_at":21582},{"liters":15,"pumped_at":21583},{"liters":15,"pumped_at":21584},{"liters":15,"pumped_at":21585},{"liters":17,"pumped_at":21586},{"liters":15,"pumped_at":21587},{"liters":15,"pumped_at":21588},{"liters":16,"pumped_at":21589},{"liters":15,"pumped_at":21590},{"liters":15,"pumped_at":21591},{"liters":16,"pumped_at":21592},{"liters":15,"pumped_at":21593},{"liters":16,"pumped_at":21594},{"liters":15,"pumped_at":21595},{"liters":16,"pumped_at":21596},{"liters":16,"pumped_at":21597},{"liters":16,"pumped_at":21598},{"liters":15,"pumped_at":21599},{"liters":15,"pumped_at":21600},{"liters":16,"pumped_at":21601},{"liters":16,"pumped_at":21602},{"liters":14,"pumped_at":21603},{"liters":6,"pumped_at":21604},{"liters":17,"pumped_at":22967},{"liters":15,"pumped_at":22968},{"liters":15,"pumped_at":22969},{"liters":15,"pumped_at":22970},{"liters":16,"pumped_at":22971},{"liters":16,"pumped_at":22972},{"liters":15,"pumped_at":22973},{"liters":15,"pumped_at":22974},{"liters":16,"pumped_at":22975},{"liters":15,"pumped_at":22976},{"liters":16,"pumped_at":22977},{"liters":15,"pumped_at":22978},{"liters":16,"pumped_at":22979},{"liters":16,"pumped_at":22980},{"liters":15,"pumped_at":22981},{"liters":15,"pumped_at":22982},{"liters":16,"pumped_at":22983},{"liters":15,"pumped_at":22984},{"liters":15,"pumped_at":22985},{"liters":17,"pumped_at":22986},{"liters":15,"pumped_at":22987},{"liters":16,"pumped_at":22988},{"liters":15,"pumped_at":22989},{"liters":15,"pumped_at":22990},{"liters":17,"pumped_at":22991},{"liters":15,"pumped_at":22992},{"liters":15,"pumped_at":22993},{"liters":15,"pumped_at":22994},{"liters":16,"pumped_at":22995},{"liters":16,"pumped_at":22996},{"liters":15,"pumped_at":22997},{"liters":16,"pumped_at":22998},{"liters":15,"pumped_at":22999},{"liters":16,"pumped_at":23000},{"liters":16,"pumped_at":23001},{"liters":15,"pumped_at":23002},{"liters":15,"pumped_at":23003},{"liters":16,"pumped_at":23004},{"liters":16,"pumped_at":23005},{"liters":15,"pumped_at":23006},{"liters":16,"pumped_at":23007},{"liters":16,"pumped_at":23008},{"liters":15,"pumped_at":23009},{"liters":15,"pumped_at":23010},{"liters":16,"pumped_at":23011},{"liters":16,"pumped_at":23012},{"liters":15,"pumped_at":23013},{"liters":15,"pumped_at":23014},{"liters":15,"pumped_at":23015},{"liters":17,"pumped_at":23016},{"liters":15,"pumped_at":23017},{"liters":16,"pumped_at":23018},{"liters":15,"pumped_at":23019},{"liters":15,"pumped_at":23020},{"liters":16,"pumped_at":23021},{"liters":16,"pumped_at":23022},{"liters":15,"pumped_at":23023},{"liters":15,"pumped_at":23024},{"liters":15,"pumped_at":23025},{"liters":17,"pumped_at":23026},{"liters":15,"pumped_at":23027},{"liters":15,"pumped_at":23028},{"liters":16,"pumped_at":23029},{"liters":15,"pumped_at":23030},{"liters":15,"pumped_at":23031},{"liters":16,"pumped_at":23032},{"liters":15,"pumped_at":23033},{"liters":16,"pumped_at":23034},{"liters":15,"pumped_at":23035},{"liters":16,"pumped_at":23036},{"liters":16,"pumped_at":23037},{"liters":16,"pumped_at":23038},{"liters":15,"pumped_at":23039},{"liters":15,"pumped_at":23040},{"liters":16,"pumped_at":23041},{"liters":16,"pumped_at":23042},{"liters":14,"pumped_at":23043},{"liters":6,"pumped_at":23044},{"liters":17,"pumped_at":24407},{"liters":15,"pumped_at":24408},{"liters":15,"pumped_at":24409},{"liters":15,"pumped_at":24410},{"liters":16,"pumped_at":24411},{"liters":16,"pumped_at":24412},{"liters":15,"pumped_at":24413},{"liters":15,"pumped_at":24414},{"liters":16,"pumped_at":24415},{"liters":15,"pumped_at":24416},{"liters":16,"pumped_at":24417},{"liters":15,"pumped_at":24418},{"liters":16,"pumped_at":24419},{"liters":16,"pumped_at":24420},{"liters":15,"pumped_at":24421},{"liters":15,"pumped_at":24422},{"liters":16,"pumped_at":24423},{"liters":15,"pumped_at":24424},{"liters":15,"pumped_at":24425},{"liters":17,"pumped_at":24426},{"liters":15,"pumped_at":24427},{"liters":16,"pumped_at":24428},{"liters":15,"pumped_at":24429},{"liters":15,"pumped_at":24430},{"liters":17,"pumped_at":24431},{"liters":15,"pumped_at":24432},{"liters":15,"pumped_at":24433},{"liters":15,"pumped_at":24434},{"liters":16,"pumped_at":24435},{"liters":16,"pumped_at":24436},{"liters":15,"pumped_at":24437},{"liters":16,"pumped_at":24438},{"liters":15,"pumped_at":24439},{"liters":16,"pumped_at":24440},{"liters":16,"pumped_at":24441},{"liters":15,"pumped_at":24442},{"liters":15,"pumped_at":24443},{"liters":16,"pumped_at":24444},{"liters":16,"pumped_at":24445},{"liters":15,"pumped_at":24446},{"liters":16,"pumped_at":24447},{"liters":16,"pumped_at":24448},{"liters":15,"pumped_at":24449},{"liters":15,"pumped_at":24450},{"liters":16,"pumped_at":24451},{"liters":16,"pumped_at":24452},{"liters":15,"pumped_at":24453},{"liters":15,"pumped_at":24454},{"liters":15,"pumped_at":24455},{"liters":17,"pumped_at":24456},{"liters":15,"pumped_at":24457},{"liters":16,"pumped_at":24458},{"liters":15,"pumped_at":24459},{"liters":15,"pumped_at":24460},{"liters":16,"pumped_at":24461},{"liters":16,"pumped_at":24462},{"liters":15,"pumped_at":24463},{"liters":15,"pumped_at":24464},{"liters":15,"pumped_at":24465},{"liters":17,"pumped_at":24466},{"liters":15,"pumped_at":24467},{"liters":15,"pumped_at":24468},{"liters":16,"pumped_at":24469},{"liters":15,"pumped_at":24470},{"liters":15,"pumped_at":24471},{"liters":16,"pumped_at":24472},{"liters":15,"pumped_at":24473},{"liters":9,"pumped_at":24474}],"passed":25214},{"feeder":{"end_of":1},"water":[{"liters":50,"pumped_at":25856},{"liters":59,"pumped_at":25857},{"liters":56,"pumped_at":25858},{"liters":58,"pumped_at":25859},{"liters":57,"pumped_at":25860},{"liters":56,"pumped_at":25861},{"liters":56,"pumped_at":25862},{"liters":56,"pumped_at":25863},{"liters":57,"pumped_at":25864},{"liters":58,"pumped_at":25865},{"liters":59,"pumped_at":25866},{"liters":55,"pumped_at":25867},{"liters":57,"pumped_at":25868},{"liters":58,"pumped_at":25869},{"liters":57,"pumped_at":25870},{"liters":57,"pumped_at":25871},{"liters":57,"pumped_at":25872},{"liters":56,"pumped_at":25873},{"liters":55,"pumped_at":25874},{"liters":58,"pumped_at":25875},{"liters":58,"pumped_at":25876},{"liters":55,"pumped_at":25877},{"liters":59,"pumped_at":25878},{"liters":54,"pumped_at":25879},{"liters":58,"pumped_at":25880},{"liters":55,"pumped_at":25881},{"liters":60,"pumped_at":25882},{"liters":55,"pumped_at":25883},{"liters":59,"pumped_at":25884},{"liters":57,"pumped_at":25885},{"liters":56,"pumped_at":25886},{"liters":57,"pumped_at":25887},{"liters":57,"pumped_at":25888},{"liters":58,"pumped_at":25889},{"liters":55,"pumped_at":25890},{"liters":56,"pumped_at":25891},{"liters":58,"pumped_at":25892},{"liters":57,"pumped_at":25893},{"liters":58,"pumped_at":25894},{"liters":55,"pumped_at":25895},{"liters":35,"pumped_at":25896},{"liters":1,"pumped_at":25901},{"liters":1,"pumped_at":25903},{"liters":1,"pumped_at":25908},{"liters":1,"pumped_at":25911},{"liters":2,"pumped_at":25913},{"liters":1,"pumped_at":25917},{"liters":45,"pumped_at":25919}],"passed":93041},{"feeder":{"end_of":7},"water":[{"liters":6,"pumped_at":24436},{"liters":10,"pumped_at":24437},{"liters":11,"pumped_at":24438},{"liters":9,"pumped_at":24439},{"liters":11,"pumped_at":24440},{"liters":10,"pumped_at":24441},{"liters":11,"pumped_at":24442},{"liters":10,"pumped_at":24443},{"liters":10,"pumped_at":24444},{"liters":11,"pumped_at":24445},{"liters":10,"pumped_at":24446},{"liters":11,"pumped_at":24447},{"liters":10,"pumped_at":24448},{"liters":11,"pumped_at":24449},{"liters":9,"pumped_at":24450},{"liters":10,"pumped_at":24451},{"liters":11,"pumped_at":24452},{"liters":10,"pumped_at":24453},{"liters":11,"pumped_at":24454},{"liters":10,"pumped_at":24455},{"liters":11,"pumped_at":24456},{"liters":10,"pumped_at":24457},{"liters":10,"pumped_at":24458},{"liters":10,"pumped_at":24459},{"liters":11,"pumped_at":24460},{"liters":10,"pumped_at":24461},{"liters":10,"pumped_at":24462},{"liters":11,"pumped_at":24463},{"liters":10,"pumped_at":24464},{"liters":11,"pumped_at":24465},{"liters":9,"pumped_at":24466},{"liters":11,"pumped_at":24467},{"liters":11,"pumped_at":24468},{"liters":10,"pumped_at":24469},{"liters":10,"pumped_at":24470},{"liters":11,"pumped_at":24471},{"liters":10,"pumped_at":24472},{"liters":10,"pumped_at":24473},{"liters":10,"pumped_at":24474},{"liters":10,"pumped_at":24475},{"liters":11,"pumped_at":24476},{"liters":11,"pumped_at":24477},{"liters":10,"pumped_at":24478},{"liters":11,"pumped_at":24479},{"liters":10,"pumped_at":24480},{"liters":10,"pumped_at":24481},{"liters":10,"pumped_at":24482},{"liters":10,"pumped_at":24483},{"liters":4,"pumped_at":24484},{"liters":11,"pumped_at":25847},{"liters":10,"pumped_at":25848},{"liters":11,"pumped_at":25849},{"liters":9,"pumped_at":25850},{"liters":11,"pumped_at":25851},{"liters":10,"pumped_at":25852},{"liters":11,"pumped_at":25853},{"liters":10,"pumped_at":25854},{"liters":10,"pumped_at":25855},{"liters":1,"pumped_at":25856}],"passed":16809},{"feeder":{"end_of":3},"water":[{"liters":33,"pumped_at":24480},{"liters":44,"pumped_at":24481},{"liters":40,"pumped_at":24482},{"liters":43,"pumped_at":24483},{"liters":13,"pumped_at":24484},{"liters":42,"pumped_at":25847},{"liters":42,"pumped_at":25848},{"liters":40,"pumped_at":25849},{"liters":41,"pumped_at":25850},{"liters":41,"pumped_at":25851},{"liters":41,"pumped_at":25852},{"liters":42,"pumped_at":25853},{"liters":42,"pumped_at":25854},{"liters":39,"pumped_at":25855},{"liters":42,"pumped_at":25856},{"liters":120,"pumped_at":25857},{"liters":137,"pumped_at":25858},{"liters":133,"pumped_at":25859},{"liters":133,"pumped_at":25860},{"liters":134,"pumped_at":25861},{"liters":135,"pumped_at":25862},{"liters":135,"pumped_at":25863},{"liters":134,"pumped_at":25864},{"liters":134,"pumped_at":25865},{"liters":135,"pumped_at":25866},{"liters":133,"pumped_at":25867},{"liters":134,"pumped_at":25868},{"liters":135,"pumped_at":25869},{"liters":135,"pumped_at":25870},{"liters":136,"pumped_at":25871},{"liters":133,"pumped_at":25872},{"liters":132,"pumped_at":25873},{"liters":136,"pumped_at":25874},{"liters":137,"pumped_at":25875},{"liters":130,"pumped_at":25876},{"liters":139,"pumped_at":25877},{"liters":132,"pumped_at":25878},{"liters":7,"pumped_at":25879}],"passed":26809},{"feeder":{"end_of":5},"water":[{"liters":9,"pumped_at":17234},{"liters":11,"pumped_at":17235},{"liters":10,"pumped_at":17236},{"liters":10,"pumped_at":17237},{"liters":11,"pumped_at":17238},{"liters":10,"pumped_at":17239},{"liters":10,"pumped_at":17240},{"liters":11,"pumped_at":17241},{"liters":10,"pumped_at":17242},{"liters":10,"pumped_at":17243},{"liters":11,"pumped_at":17244},{"liters":10,"pumped_at":17245},{"liters":10,"pumped_at":17246},{"liters":10,"pumped_at":17247},{"liters":11,"pumped_at":17248},{"liters":11,"pumped_at":17249},{"liters":10,"pumped_at":17250},{"liters":10,"pumped_at":17251},{"liters":10,"pumped_at":17252},{"liters":11,"pumped_at":17253},{"liters":10,"pumped_at":17254},{"liters":10,"pumped_at":17255},{"liters":10,"pumped_at":17256},{"liters":11,"pumped_at":17257},{"liters":10,"pumped_at":17258},{"liters":11,"pumped_at":17259},{"liters":10,"pumped_at":17260},{"liters":10,"pumped_at":17261},{"liters":10,"pumped_at":17262},{"liters":11,"pumped_at":17263},{"liters":11,"pumped_at":17264},{"liters":10,"pumped_at":17265},{"liters":11,"pumped_at":17266},{"liters":10,"pumped_at":17267},{"liters":10,"pumped_at":17268},{"liters":11,"pumped_at":17269},{"liters":10,"pumped_at":17270},{"liters":10,"pumped_at":17271},{"liters":10,"pumped_at":17272},{"liters":10,"pumped_at":17273},{"liters":11,"pumped_at":17274},{"liters":10,"pumped_at":17275},{"liters":11,"pumped_at":17276},{"liters":10,"pumped_at":17277},{"liters":10,"pumped_at":17278},{"liters":11,"pumped_at":17279},{"liters":10,"pumped_at":17280},{"liters":11,"pumped_at":17281},{"liters":9,"pumped_at":17282},{"liters":11,"pumped_at":17283},{"liters":3,"pumped_at":17284},{"liters":12,"pumped_at":18647},{"liters":10,"pumped_at":18648},{"liters":10,"pumped_at":18649},{"liters":10,"pumped_at":18650},{"liters":10,"pumped_at":18651},{"liters":11,"pumped_at":18652},{"liters":10,"pumped_at":18653},{"liters":10,"pumped_at":18654},{"liters":11,"pumped_at":18655},{"liters":10,"pumped_at":18656},{"liters":10,"pumped_at":18657},{"liters":11,"pumped_at":18658},{"liters":10,"pumped_at":18659},{"liters":11,"pumped_at":18660},{"liters":10,"pumped_at":18661},{"liters":10,"pumped_at":18662},{"liters":11,"pumped_at":18663},{"liters":10,"pumped_at":18664},{"liters":10,"pumped_at":18665},{"liters":11,"pumped_at":18666},{"liters":9,"pumped_at":18667},{"liters":11,"pumped_at":18668},{"liters":11,"pumped_at":18669},{"liters":10,"pumped_at":18670},{"liters":11,"pumped_at":18671},{"liters":10,"pumped_at":18672},{"liters":10,"pumped_at":18673},{"liters":10,"pumped_at":18674},{"liters":11,"pumped_at":18675},{"liters":10,"pumped_at":18676},{"liters":10,"pumped_at":18677},{"liters":11,"pumped_at":18678},{"liters":10,"pumped_at":18679},{"liters":10,"pumped_at":18680},{"liters":11,"pumped_at":18681},{"liters":10,"pumped_at":18682},{"liters":10,"pumped_at":18683},{"liters":11,"pumped_at":18684},{"liters":10,"pumped_at":18685},{"liters":10,"pumped_at":18686},{"liters":10,"pumped_at":18687},{"liters":11,"pumped_at":18688},{"liters":11,"pumped_at":18689},{"liters":10,"pumped_at":18690},{"liters":10,"pumped_at":18691},{"liters":10,"pumped_at":18692},{"liters":11,"pumped_at":18693},{"liters":10,"pumped_at":18694},{"liters":10,"pumped_at":18695},{"liters":10,"pumped_at":18696},{"liters":11,"pumped_at":18697},{"liters":10,"pumped_at":18698},{"liters":11,"pumped_at":18699},{"liters":10,"pumped_at":18700},{"liters":10,"pumped_at":18701},{"liters":10,"pumped_at":18702},{"liters":11,"pumped_at":18703},{"liters":11,"pumped_at":18704},{"liters":10,"pumped_at":18705},{"liters":11,"pumped_at":18706},{"liters":10,"pumped_at":18707},{"liters":10,"pumped_at":18708},{"liters":11,"pumped_at":18709},{"liters":10,"pumped_at":18710},{"liters":10,"pumped_at":18711},{"liters":10,"pumped_at":18712},{"liters":10,"pumped_at":18713},{"liters":11,"pumped_at":18714},{"liters":10,"pumped_at":18715},{"liters":11,"pumped_at":18716},{"liters":10,"pumped_at":18717},{"liters":10,"pumped_at":18718},{"liters":11,"pumped_at":18719},{"liters":10,"pumped_at":18720},{"liters":11,"pumped_at":18721},{"liters":9,"pumped_at":18722},{"liters":11,"pumped_at":18723},{"liters":3,"pumped_at":18724},{"liters":12,"pumped_at":20087},{"liters":10,"pumped_at":20088},{"liters":10,"pumped_at":20089},{"liters":10,"pumped_at":20090},{"liters":10,"pumped_at":20091},{"liters":11,"pumped_at":20092},{"liters":10,"pumped_at":20093},{"liters":10,"pumped_at":20094},{"liters":11,"pumped_at":20095},{"liters":10,"pumped_at":20096},{"liters":10,"pumped_at":20097},{"liters":11,"pumped_at":20098},{"liters":10,"pumped_at":20099},{"liters":11,"pumped_at":20100},{"liters":10,"pumped_at":20101},{"liters":10,"pumped_at":20102},{"liters":11,"pumped_at":20103},{"liters":10,"pumped_at":20104},{"liters":10,"pumped_at":20105},{"liters":11,"pumped_at":20106},{"liters":9,"pumped_at":20107},{"liters":11,"pumped_at":20108},{"liters":11,"pumped_at":20109},{"liters":10,"pumped_at":20110},{"liters":11,"pumped_at":20111},{"liters":10,"pumped_at":20112},{"liters":10,"pumped_at":20113},{"liters":10,"pumped_at":20114},{"liters":11,"pumped_at":20115},{"liters":10,"pumped_at":20116},{"liters":10,"pumped_at":20117},{"liters":11,"pumped_at":20118},{"liters":10,"pumped_at":20119},{"liters":10,"pumped_at":20120},{"liters":11,"pumped_at":20121},{"liters":10,"pumped_at":20122},{"liters":10,"pumped_at":20123},{"liters":11,"pumped_at":20124},{"liters":10,"pumped_at":20125},{"liters":10,"pumped_at":20126},{"liters":10,"pumped_at":20127},{"liters":11,"pumped_at":20128},{"liters":11,"pumped_at":20129},{"liters":10,"pumped_at":20130},{"liters":10,"pumped_at":20131},{"liters":10,"pumped_at":20132},{"liters":11,"pumped_at":20133},{"liters":10,"pumped_at":20134},{"liters":10,"pumped_at":20135},{"liters":10,"pumped_at":20136},{"liters":11,"pumped_at":20137},{"liters":10,"pumped_at":20138},{"liters":11,"pumped_at":20139},{"liters":10,"pumped_at":20140},{"liters":10,"pumped_at":20141},{"liters":10,"pumped_at":20142},{"liters":11,"pumped_at":20143},{"liters":11,"pumped_at":20144},{"liters":10,"pumped_at":20145},{"liters":11,"pumped_at":20146},{"liters":10,"pumped_at":20147},{"liters":10,"pumped_at":20148},{"liters":11,"pumped_at":20149},{"liters":10,"pumped_at":20150},{"liters":10,"pumped_at":20151},{"liters":10,"pumped_at":20152},{"liters":10,"pumped_at":20153},{"liters":11,"pumped_at":20154},{"liters":10,"pumped_at":20155},{"liters":11,"pumped_at":20156},{"liters":10,"pumped_at":20157},{"liters":10,"pumped_at":20158},{"liters":11,"pumped_at":20159},{"liters":10,"pumped_at":20160},{"liters":11,"pumped_at":20161},{"liters":9,"pumped_at":20162},{"liters":11,"pumped_at":20163},{"liters":3,"pumped_at":20164},{"liters":12,"pumped_at":21527},{"liters":10,"pumped_at":21528},{"liters":10,"pumped_at":21529},{"liters":10,"pumped_at":21530},{"liters":10,"pumped_at":21531},{"liters":11,"pumped_at":21532},{"liters":10,"pumped_at":21533},{"liters":10,"pumped_at":21534},{"liters":11,"pumped_at":21535},{"liters":10,"pumped_at":21536},{"liters":10,"pumped_at":21537},{"liters":11,"pumped_at":21538},{"liters":10,"pumped_at":21539},{"liters":11,"pumped_at":21540},{"liters":10,"pumped_at":21541},{"liters":10,"pumped_at":21542},{"liters":11,"pumped_at":21543},{"liters":10,"pumped_at":21544},{"liters":10,"pumped_at":21545},{"liters":11,"pumped_at":21546},{"liters":9,"pumped_at":21547},{"liters":11,"pumped_at":21548},{"liters":11,"pumped_at":21549},{"liters":10,"pumped_at":21550},{"liters":11,"pumped_at":21551},{"liters":10,"pumped_at":21552},{"liters":10,"pumped_at":21553},{"liters":10,"pumped_at":21554},{"liters":11,"pumped_at":21555},{"liters":10,"pumped_at":21556},{"liters":10,"pumped_at":21557},{"liters":11,"pumped_at":21558},{"liters":10,"pumped_at":21559},{"liters":10,"pumped_at":21560},{"liters":11,"pumped_at":21561},{"liters":10,"pumped_at":21562},{"liters":10,"pumped_at":21563},{"liters":11,"pumped_at":21564},{"liters":10,"pumped_at":21565},{"liters":10,"pumped_at":21566},{"liters":10,"pumped_at":21567},{"liters":11,"pumped_at":21568},{"liters":11,"pumped_at":21569},{"liters":10,"pumped_at":21570},{"liters":10,"pumped_at":21571},{"liters":10,"pumped_at":21572},{"liters":11,"pumped_at":21573},{"liters":10,"pumped_at":21574},{"liters":10,"pumped_at":21575},{"liters":10,"pumped_at":21576},{"liters":11,"pumped_at":21577},{"liters":10,"pumped_at":21578},{"liters":11,"pumped_at":21579},{"liters":10,"pumped_at":21580},{"liters":10,"pumped_at":21581},{"liters":10,"pumped_at":21582},{"liters":11,"pumped_at":21583},{"liters":11,"pumped_at":21584},{"liters":10,"pumped_at":21585},{"liters":11,"pumped_at":21586},{"liters":10,"pumped_at":21587},{"liters":10,"pumped_at":21588},{"liters":11,"pumped_at":21589},{"liters":10,"pumped_at":21590},{"liters":10,"pumped_at":21591},{"liters":10,"pumped_at":21592},{"liters":10,"pumped_at":21593},{"liters":11,"pumped_at":21594},{"liters":10,"pumped_at":21595},{"liters":11,"pumped_at":21596},{"liters":10,"pumped_at":21597},{"liters":10,"pumped_at":21598},{"liters":11,"pumped_at":21599},{"liters":10,"pumped_at":21600},{"liters":11,"pumped_at":21601},{"liters":9,"pumped_at":21602},{"liters":11,"pumped_at":21603},{"liters":3,"pumped_at":21604},{"liters":12,"pumped_at":22967},{"liters":10,"pumped_at":22968},{"liters":10,"pumped_at":22969},{"liters":10,"pumped_at":22970},{"liters":10,"pumped_at":22971},{"liters":11,"pumped_at":22972},{"liters":10,"pumped_at":22973},{"liters":10,"pumped_at":22974},{"liters":11,"pumped_at":22975},{"liters":10,"pumped_at":22976},{"liters":10,"pumped_at":22977},{"liters":11,"pumped_at":22978},{"liters":10,"pumped_at":22979},{"liters":11,"pumped_at":22980},{"liters":10,"pumped_at":22981},{"liters":10,"pumped_at":22982},{"liters":11,"pumped_at":22983},{"liters":10,"pumped_at":22984},{"liters":10,"pumped_at":22985},{"liters":11,"pumped_at":22986},{"liters":9,"pumped_at":22987},{"liters":11,"pumped_at":22988},{"liters":11,"pumped_at":22989},{"liters":10,"pumped_at":22990},{"liters":11,"pumped_at":22991},{"liters":10,"pumped_at":22992},{"liters":10,"pumped_at":22993},{"liters":10,"pumped_at":22994},{"liters":11,"pumped_at":22995},{"liters":10,"pumped_at":22996},{"liters":10,"pumped_at":22997},{"liters":11,"pumped_at":22998},{"liters":10,"pumped_at":22999},{"liters":10,"pumped_at":23000},{"liters":11,"pumped_at":23001},{"liters":10,"pumped_at":23002},{"liters":10,"pumped_at":23003},{"liters":11,"pumped_at":23004},{"liters":10,"pumped_at":23005},{"liters":10,"pumped_at":23006},{"liters":10,"pumped_at":23007},{"liters":11,"pumped_at":23008},{"liters":11,"pumped_at":23009},{"liters":10,"pumped_at":23010},{"liters":10,"pumped_at":23011},{"liters":10,"pumped_at":23012},{"liters":11,"pumped_at":23013},{"liters":10,"pumped_at":23014},{"liters":10,"pumped_at":23015},{"liters":10,"pumped_at":23016},{"liters":11,"pumped_at":23017},{"liters":10,"pumped_at":23018},{"liters":11,"pumped_at":23019},{"liters":10,"pumped_at":23020},{"liters":10,"pumped_at":23021},{"liters":10,"pumped_at":23022},{"liters":11,"pumped_at":23023},{"liters":11,"pumped_at":23024},{"liters":10,"pumped_at":23025},{"liters":11,"pumped_at":23026},{"liters":10,"pumped_at":23027},{"liters":10,"pumped_at":23028},{"liters":11,"pumped_at":23029},{"liters":10,"pumped_at":23030},{"liters":10,"pumped_at":23031},{"liters":10,"pumped_at":23032},{"liters":10,"pumped_at":23033},{"liters":11,"pumped_at":23034},{"liters":10,"pumped_at":23035},{"liters":11,"pumped_at":23036},{"liters":10,"pumped_at":23037},{"liters":10,"pumped_at":23038},{"liters":11,"pumped_at":23039},{"liters":10,"pumped_at":23040},{"liters":11,"pumped_at":23041},{"liters":9,"pumped_at":23042},{"liters":11,"pumped_at":23043},{"liters":3,"pumped_at":23044},{"liters":12,"pumped_at":24407},{"liters":10,"pumped_at":24408},{"liters":10,"pumped_at":24409},{"liters":10,"pumped_at":24410},{"liters":10,"pumped_at":24411},{"liters":11,"pumped_at":24412},{"liters":10,"pumped_at":24413},{"liters":10,"pumped_at":24414},{"liters":11,"pumped_at":24415},{"liters":10,"pumped_at":24416},{"liters":10,"pumped_at":24417},{"liters":11,"pumped_at":24418},{"liters":10,"pumped_at":24419},{"liters":11,"pumped_at":24420},{"liters":10,"pumped_at":24421},{"liters":10,"pumped_at":24422},{"liters":11,"pumped_at":24423},{"liters":10,"pumped_at":24424},{"liters":10,"pumped_at":24425},{"liters":11,"pumped_at":24426},{"liters":9,"pumped_at":24427},{"liters":11,"pumped_at":24428},{"liters":11,"pumped_at":24429},{"liters":10,"pumped_at":24430},{"liters":11,"pumped_at":24431},{"liters":10,"pumped_at":24432},{"liters":10,"pumped_at":24433},{"liters":10,"pumped_at":24434},{"liters":11,"pumped_at":24435},{"liters":10,"pumped_at":24436},{"liters":10,"pumped_at":24437},{"liters":11,"pumped_at":24438},{"liters":10,"pumped_at":24439},{"liters":10,"pumped_at":24440},{"liters":11,"pumped_at":24441},{"liters":10,"pumped_at":24442},{"liters":10,"pumped_at":24443},{"liters":11,"pumped_at":24444},{"liters":10,"pumped_at":24445},{"liters":10,"pumped_at":24446},{"liters":10,"pumped_at":24447},{"liters":11,"pumped_at":24448},{"liters":11,"pumped_at":24449},{"liters":10,"pumped_at":24450},{"liters":10,"pumped_at":24451},{"liters":10,"pumped_at":24452},{"liters":11,"pumped_at":24453},{"liters":10,"pumped_at":24454},{"liters":10,"pumped_at":24455},{"liters":10,"pumped_at":24456},{"liters":11,"pumped_at":24457},{"liters":10,"pumped_at":24458},{"liters":11,"pumped_at":24459},{"liters":10,"pumped_at":24460},{"liters":10,"pumped_at":24461},{"liters":10,"pumped_at":24462},{"liters":11,"pumped_at":24463},{"liters":11,"pumped_at":24464},{"liters":10,"pumped_at":24465},{"liters":11,"pumped_at":24466},{"liters":10,"pumped_at":24467},{"liters":10,"pumped_at":24468},{"liters":11,"pumped_at":24469},{"liters":10,"pumped_at":24470},{"liters":10,"pumped_at":24471},{"liters":10,"pumped_at":24472},{"liters":10,"pumped_at":24473},{"liters":6,"pumped_at":24474}],"passed":16809},{"feeder":{"end_of":3},"water":[{"liters":1571,"pumped_at":0}],"passed":0}]},"streets":[{"name":"Church St","place":{"east":1,"south":0},"plan":{"diameter":"mm200","meters":300,"homes":14,"daily_liters_per_home":400,"flush_minutes":10},"hydrant":"shut","record":{"tap_age":3004,"oldest_age":4724,"flushed_liters":0,"hydrant_liters":0,"history":{"past":[{"oldest_age":719,"flushed_liters":0},{"oldest_age":1439,"flushed_liters":0},{"oldest_age":2159,"flushed_liters":0},{"oldest_age":2879,"flushed_liters":0},{"oldest_age":3599,"flushed_liters":0},{"oldest_age":4319,"flushed_liters":0},{"oldest_age":4724,"flushed_liters":0},{"oldest_age":4325,"flushed_liters":0},{"oldest_age":4722,"flushed_liters":0},{"oldest_age":4324,"flushed_liters":0},{"oldest_age":4721,"flushed_liters":0},{"oldest_age":4324,"flushed_liters":0},{"oldest_age":4721,"flushed_liters":0},{"oldest_age":4324,"flushed_liters":0},{"oldest_age":4721,"flushed_liters":0},{"oldest_age":4324,"flushed_liters":0},{"oldest_age":4721,"flushed_liters":0},{"oldest_age":4324,"flushed_liters":0},{"oldest_age":4721,"flushed_liters":0},{"oldest_age":4324,"flushed_liters":0},{"oldest_age":4721,"flushed_liters":0},{"oldest_age":4324,"flushed_liters":0},{"oldest_age":4721,"flushed_liters":0},{"oldest_age":4324,"flushed_liters":0},{"oldest_age":4721,"flushed_liters":0},{"oldest_age":4324,"flushed_liters":0},{"oldest_age":4721,"flushed_liters":0},{"oldest_age":4324,"flushed_liters":0},{"oldest_age":4721,"flushed_liters":0},{"oldest_age":4324,"flushed_liters":0},{"oldest_age":4721,"flushed_liters":0},{"oldest_age":4324,"flushed_liters":0},{"oldest_age":4721,"flushed_liters":0},{"oldest_age":4324,"flushed_liters":0},{"oldest_age":4721,"flushed_liters":0},{"oldest_age":4324,"flushed_liters":0},{"oldest_age":4721,"flushed_liters":0},{"oldest_age":4324,"flushed_liters":0},{"oldest_age":4721,"flushed_liters":0},{"oldest_age":4324,"flushed_liters":0},{"oldest_age":4721,"flushed_liters":0},{"oldest_age":4324,"flushed_liters":0}],"current":{"oldest_age":4323,"flushed_liters":0}}}},{"name":"High St","place":{"east":2,"south":0},"plan":{"diameter":"mm200","meters":250,"homes":26,"daily_liters_per_home":400,"flush_minutes":10},"hydrant":"shut","record":{"tap_age":4380,"oldest_age":4951,"flushed_liters":0,"hydrant_liters":0,"history":{"past":[{"oldest_age":719,"flushed_liters":0},{"oldest_age":1439,"flushed_liters":0},{"oldest_age":2159,"flushed_liters":0},{"oldest_age":2879,"flushed_liters":0},{"oldest_age":3599,"flushed_liters":0},{"oldest_age":4319,"flushed_liters":0},{"oldest_age":4951,"flushed_liters":0},{"oldest_age":4344,"flushed_liters":0},{"oldest_age":4949,"flushed_liters":0},{"oldest_age":4343,"flushed_liters":0},{"oldest_age":4948,"flushed_liters":0},{"oldest_age":4343,"flushed_liters":0},{"oldest_age":4948,"flushed_liters":0},{"oldest_age":4343,"flushed_liters":0},{"oldest_age":4948,"flushed_liters":0},{"oldest_age":4343,"flushed_liters":0},{"oldest_age":4948,"flushed_liters":0},{"oldest_age":4343,"flushed_liters":0},{"oldest_age":4948,"flushed_liters":0},{"oldest_age":4343,"flushed_liters":0},{"oldest_age":4948,"flushed_liters":0},{"oldest_age":4343,"flushed_liters":0},{"oldest_age":4948,"flushed_liters":0},{"oldest_age":4343,"flushed_liters":0},{"oldest_age":4948,"flushed_liters":0},{"oldest_age":4343,"flushed_liters":0},{"oldest_age":4948,"flushed_liters":0},{"oldest_age":4343,"flushed_liters":0},{"oldest_age":4948,"flushed_liters":0},{"oldest_age":4343,"flushed_liters":0},{"oldest_age":4948,"flushed_liters":0},{"oldest_age":4343,"flushed_liters":0},{"oldest_age":4948,"flushed_liters":0},{"oldest_age":4343,"flushed_liters":0},{"oldest_age":4948,"flushed_liters":0},{"oldest_age":4343,"flushed_liters":0},{"oldest_age":4948,"flushed_liters":0},{"oldest_age":4343,"flushed_liters":0},{"oldest_age":4948,"flushed_liters":0},{"oldest_age":4343,"flushed_liters":0},{"oldest_age":4948,"flushed_liters":0},{"oldest_age":4343,"flushed_liters":0}],"current":{"oldest_age":4380,"flushed_liters":0}}}},{"name":"Market St","place":{"east":3,"south":0},"plan":{"diameter":"mm150","meters":300,"homes":18,"daily_liters_per_home":400,"flush_minutes":10},"hydrant":"shut","record":{"tap_age":4391,"oldest_age":5545,"flushed_liters":0,"hydrant_liters":0,"history":{"past":[{"oldest_age":719,"flushed_liters":0},{"oldest_age":1439,"flushed_liters":0},{"oldest_age":2159,"flushed_liters":0},{"oldest_age":2879,"flushed_liters":0},{"oldest_age":3599,"flushed_liters":0},{"oldest_age":4319,"flushed_liters":0},{"oldest_age":5039,"flushed_liters":0},{"oldest_age":5545,"flushed_liters":0},{"oldest_age":5071,"flushed_liters":0},{"oldest_age":5542,"flushed_liters":0},{"oldest_age":5070,"flushed_liters":0},{"oldest_age":5541,"flushed_liters":0},{"oldest_age":5070,"flushed_liters":0},{"oldest_age":5541,"flushed_liters":0},{"oldest_age":5070,"flushed_liters":0},{"oldest_age":5541,"flushed_liters":0},{"oldest_age":5070,"flushed_liters":0},{"oldest_age":5541,"flushed_liters":0},{"oldest_age":5070,"flushed_liters":0},{"oldest_age":5541,"flushed_liters":0},{"oldest_age":5070,"flushed_liters":0},{"oldest_age":5541,"flushed_liters":0},{"oldest_age":5070,"flushed_liters":0},{"oldest_age":5541,"flushed_liters":0},{"oldest_age":5070,"flushed_liters":0},{"oldest_age":5541,"flushed_liters":0},{"oldest_age":5070,"flushed_liters":0},{"oldest_age":5541,"flushed_liters":0},{"oldest_age":5070,"flushed_liters":0},{"oldest_age":5541,"flushed_liters":0},{"oldest_age":5070,"flushed_liters":0},{"oldest_age":5541,"flushed_liters":0},{"oldest_age":5070,"flushed_liters":0},{"oldest_age":5541,"flushed_liters":0},{"oldest_age":5070,"flushed_liters":0},{"oldest_age":5541,"flushed_liters":0},{"oldest_age":5070,"flushed_liters":0},{"oldest_age":5541,"flushed_liters":0},{"oldest_age":5070,"flushed_liters":0},{"oldest_age":5541,"flushed_liters":0},{"oldest_age":5070,"flushed_liters":0},{"oldest_age":5541,"flushed_liters":0}],"current":{"oldest_age":4391,"flushed_liters":0}}}},{"name":"Mill Ln","place":{"east":4,"south":0},"plan":{"diameter":"mm150","meters":400,"homes":6,"daily_liters_per_home":400,"flush_minutes":10},"hydrant":"shut","record":{"tap_age":4419,"oldest_age":9010,"flushed_liters":0,"hydrant_liters":0,"history":{"past":[{"oldest_age":719,"flushed_liters":0},{"oldest_age":1439,"flushed_liters":0},{"oldest_age":2159,"flushed_liters":0},{"oldest_age":2879,"flushed_liters":0},{"oldest_age":3599,"flushed_liters":0},{"oldest_age":4319,"flushed_liters":0},{"oldest_age":5039,"flushed_liters":0},{"oldest_age":5759,"flushed_liters":0},{"oldest_age":6479,"flushed_liters":0},{"oldest_age":7199,"flushed_liters":0},{"oldest_age":7919,"flushed_liters":0},{"oldest_age":8639,"flushed_liters":0},{"oldest_age":9010,"flushed_liters":0},{"oldest_age":8642,"flushed_liters":0},{"oldest_age":9007,"flushed_liters":0},{"oldest_age":8641,"flushed_liters":0},{"oldest_age":9006,"flushed_liters":0},{"oldest_age":8641,"flushed_liters":0},{"oldest_age":9006,"flushed_liters":0},{"oldest_age":8641,"flushed_liters":0},{"oldest_age":9006,"flushed_liters":0},{"oldest_age":8641,"flushed_liters":0},{"oldest_age":9006,"flushed_liters":0},{"oldest_age":8641,"flushed_liters":0},{"oldest_age":9006,"flushed_liters":0},{"oldest_age":8641,"flushed_liters":0},{"oldest_age":9006,"flushed_liters":0},{"oldest_age":8641,"flushed_liters":0},{"oldest_age":9006,"flushed_liters":0},{"oldest_age":8641,"flushed_liters":0},{"oldest_age":9006,"flushed_liters":0},{"oldest_age":8641,"flushed_liters":0},{"oldest_age":9006,"flushed_liters":0},{"oldest_age":8641,"flushed_liters":0},{"oldest_age":9006,"flushed_liters":0},{"oldest_age":8641,"flushed_liters":0},{"oldest_age":9006,"flushed_liters":0},{"oldest_age":8641,"flushed_liters":0},{"oldest_age":9006,"flushed_liters":0},{"oldest_age":8641,"flushed_liters":0},{"oldest_age":9006,"flushed_liters":0},{"oldest_age":8641,"flushed_liters":0}],"current":{"oldest_age":7209,"flushed_liters":0}}}},{"name":"School Rd","place":{"east":1,"south":-1},"plan":{"diameter":"mm100","meters":250,"homes":22,"daily_liters_per_home":400,"flush_minutes":10},"hydrant":"shut","record":{"tap_age":4400,"oldest_age":4921,"flushed_liters":0,"hydrant_liters":0,"history":{"past":[{"oldest_age":719,"flushed_liters":0},{"oldest_age":1439,"flushed_liters":0},{"oldest_age":2159,"flushed_liters":0},{"oldest_age":2879,"flushed_liters":0},{"oldest_age":3599,"flushed_liters":0},{"oldest_age":4319,"flushed_liters":0},{"oldest_age":4921,"flushed_liters":0},{"oldest_age":4342,"flushed_liters":0},{"oldest_age":4919,"flushed_liters":0},{"oldest_age":4341,"flushed_liters":0},{"oldest_age":4918,"flushed_liters":0},{"oldest_age":4341,"flushed_liters":0},{"oldest_age":4918,"flushed_liters":0},{"oldest_age":4341,"flushed_liters":0},{"oldest_age":4918,"flushed_liters":0},{"oldest_age":4341,"flushed_liters":0},{"oldest_age":4918,"flushed_liters":0},{"oldest_age":4341,"flushed_liters":0},{"oldest_age":4918,"flushed_liters":0},{"oldest_age":4341,"flushed_liters":0},{"oldest_age":4918,"flushed_liters":0},{"oldest_age":4341,"flushed_liters":0},{"oldest_age":4918,"flushed_liters":0},{"oldest_age":4341,"flushed_liters":0},{"oldest_age":4918,"flushed_liters":0},{"oldest_age":4341,"flushed_liters":0},{"oldest_age":4918,"flushed_liters":0},{"oldest_age":4341,"flushed_liters":0},{"oldest_age":4918,"flushed_liters":0},{"oldest_age":4341,"flushed_liters":0},{"oldest_age":4918,"flushed_liters":0},{"oldest_age":4341,"flushed_liters":0},{"oldest_age":4918,"flushed_liters":0},{"oldest_age":4341,"flushed_liters":0},{"oldest_age":4918,"flushed_liters":0},{"oldest_age":4341,"flushed_liters":0},{"oldest_age":4918,"flushed_liters":0},{"oldest_age":4341,"flushed_liters":0},{"oldest_age":4918,"flushed_liters":0},{"oldest_age":4341,"flushed_liters":0},{"oldest_age":4918,"flushed_liters":0},{"oldest_age":4341,"flushed_liters":0}],"current":{"oldest_age":4400,"flushed_liters":0}}}},{"name":"Bridge St","place":{"east":2,"south":1},"plan":{"diameter":"mm150","meters":300,"homes":12,"daily_liters_per_home":400,"flush_minutes":10},"hydrant":"shut","record":{"tap_age":5825,"oldest_age":6187,"flushed_liters":0,"hydrant_liters":0,"history":{"past":[{"oldest_age":719,"flushed_liters":0},{"oldest_age":1439,"flushed_liters":0},{"oldest_age":2159,"flushed_liters":0},{"oldest_age":2879,"flushed_liters":0},{"oldest_age":3599,"flushed_liters":0},{"oldest_age":4319,"flushed_liters":0},{"oldest_age":5039,"flushed_liters":0},{"oldest_age":5759,"flushed_liters":0},{"oldest_age":6187,"flushed_liters":0},{"oldest_age":5767,"flushed_liters":0},{"oldest_age":6184,"flushed_liters":0},{"oldest_age":5766,"flushed_liters":0},{"oldest_age":6183,"flushed_liters":0},{"oldest_age":5766,"flushed_liters":0},{"oldest_age":6183,"flushed_liters":0},{"oldest_age":5766,"flushed_liters":0},{"oldest_age":6183,"flushed_liters":0},{"oldest_age":5766,"flushed_liters":0},{"oldest_age":6183,"flushed_liters":0},{"oldest_age":5766,"flushed_liters":0},{"oldest_age":6183,"flushed_liters":0},{"oldest_age":5766,"flushed_liters":0},{"oldest_age":6183,"flushed_liters":0},{"oldest_age":5766,"flushed_liters":0},{"oldest_age":6183,"flushed_liters":0},{"oldest_age":5766,"flushed_liters":0},{"oldest_age":6183,"flushed_liters":0},{"oldest_age":5766,"flushed_liters":0},{"oldest_age":6183,"flushed_liters":0},{"oldest_age":5766,"flushed_liters":0},{"oldest_age":6183,"flushed_liters":0},{"oldest_age":5766,"flushed_liters":0},{"oldest_age":6183,"flushed_liters":0},{"oldest_age":5766,"flushed_liters":0},{"oldest_age":6183,"flushed_liters":0},{"oldest_age":5766,"flushed_liters":0},{"oldest_age":6183,"flushed_liters":0},{"oldest_age":5766,"flushed_liters":0},{"oldest_age":6183,"flushed_liters":0},{"oldest_age":5766,"flushed_liters":0},{"oldest_age":6183,"flushed_liters":0},{"oldest_age":5766,"flushed_liters":0}],"current":{"oldest_age":5825,"flushed_liters":0}}}},{"name":"Orchard Way","place":{"east":1,"south":1},"plan":{"diameter":"mm100","meters":350,"homes":3,"daily_liters_per_home":400,"flush_minutes":10},"hydrant":"shut","record":{"tap_age":8727,"oldest_age":9369,"flushed_liters":0,"hydrant_liters":0,"history":{"past":[{"oldest_age":719,"flushed_liters":0},{"oldest_age":1439,"flushed_liters":0},{"oldest_age":2159,"flushed_liters":0},{"oldest_age":2879,"flushed_liters":0},{"oldest_age":3599,"flushed_liters":0},{"oldest_age":4319,"flushed_liters":0},{"oldest_age":5039,"flushed_liters":0},{"oldest_age":5759,"flushed_liters":0},{"oldest_age":6479,"flushed_liters":0},{"oldest_age":7199,"flushed_liters":0},{"oldest_age":7919,"flushed_liters":0},{"oldest_age":8639,"flushed_liters":0},{"oldest_age":9359,"flushed_liters":0},{"oldest_age":9369,"flushed_liters":0},{"oldest_age":9357,"flushed_liters":0},{"oldest_age":9366,"flushed_liters":0},{"oldest_age":9356,"flushed_liters":0},{"oldest_age":9365,"flushed_liters":0},{"oldest_age":9356,"flushed_liters":0},{"oldest_age":9365,"flushed_liters":0},{"oldest_age":9356,"flushed_liters":0},{"oldest_age":9365,"flushed_liters":0},{"oldest_age":9356,"flushed_liters":0},{"oldest_age":9365,"flushed_liters":0},{"oldest_age":9356,"flushed_liters":0},{"oldest_age":9365,"flushed_liters":0},{"oldest_age":9356,"flushed_liters":0},{"oldest_age":9365,"flushed_liters":0},{"oldest_age":9356,"flushed_liters":0},{"oldest_age":9365,"flushed_liters":0},{"oldest_age":9356,"flushed_liters":0},{"oldest_age":9365,"flushed_liters":0},{"oldest_age":9356,"flushed_liters":0},{"oldest_age":9365,"flushed_liters":0},{"oldest_age":9356,"flushed_liters":0},{"oldest_age":9365,"flushed_liters":0},{"oldest_age":9356,"flushed_liters":0},{"oldest_age":9365,"flushed_liters":0},{"oldest_age":9356,"flushed_liters":0},{"oldest_age":9365,"flushed_liters":0},{"oldest_age":9356,"flushed_liters":0},{"oldest_age":9365,"flushed_liters":0}],"current":{"oldest_age":8727,"flushed_liters":0}}}},{"name":"Chapel Row","place":{"east":2,"south":-1},"plan":{"diameter":"mm100","meters":300,"homes":9,"daily_liters_per_home":400,"flush_minutes":10},"hydrant":"shut","record":{"tap_age":4443,"oldest_age":5572,"flushed_liters":0,"hydrant_liters":0,"history":{"past":[{"oldest_age":719,"flushed_liters":0},{"oldest_age":1439,"flushed_liters":0},{"oldest_age":2159,"flushed_liters":0},{"oldest_age":2879,"flushed_liters":0},{"oldest_age":3599,"flushed_liters":0},{"oldest_age":4319,"flushed_liters":0},{"oldest_age":5039,"flushed_liters":0},{"oldest_age":5572,"flushed_liters":0},{"oldest_age":5073,"flushed_liters":0},{"oldest_age":5570,"flushed_liters":0},{"oldest_age":5072,"flushed_liters":0},{"oldest_age":5569,"flushed_liters":0},{"oldest_age":5072,"flushed_liters":0},{"oldest_age":5569,"flushed_liters":0},{"oldest_age":5072,"flushed_liters":0},{"oldest_age":5569,"flushed_liters":0},{"oldest_age":5072,"flushed_liters":0},{"oldest_age":5569,"flushed_liters":0},{"oldest_age":5072,"flushed_liters":0},{"oldest_age":5569,"flushed_liters":0},{"oldest_age":5072,"flushed_liters":0},{"oldest_age":5569,"flushed_liters":0},{"oldest_age":5072,"flushed_liters":0},{"oldest_age":5569,"flushed_liters":0},{"oldest_age":5072,"flushed_liters":0},{"oldest_age":5569,"flushed_liters":0},{"oldest_age":5072,"flushed_liters":0},{"oldest_age":5569,"flushed_liters":0},{"oldest_age":5072,"flushed_liters":0},{"oldest_age":5569,"flushed_liters":0},{"oldest_age":5072,"flushed_liters":0},{"oldest_age":5569,"flushed_liters":0},{"oldest_age":5072,"flushed_liters":0},{"oldest_age":5569,"flushed_liters":0},{"oldest_age":5072,"flushed_liters":0},{"oldest_age":5569,"flushed_liters":0},{"oldest_age":5072,"flushed_liters":0},{"oldest_age":5569,"flushed_liters":0},{"oldest_age":5072,"flushed_liters":0},{"oldest_age":5569,"flushed_liters":0},{"oldest_age":5072,"flushed_liters":0},{"oldest_age":5569,"flushed_liters":0}],"current":{"oldest_age":4443,"flushed_liters":0}}}},{"name":"Pond Ln","place":{"east":3,"south":-1},"plan":{"diameter":"mm50","meters":300,"homes":2,"daily_liters_per_home":400,"flush_minutes":10},"hydrant":"shut","record":{"tap_age":5860,"oldest_age":6770,"flushed_liters":0,"hydrant_liters":0,"history":{"past":[{"oldest_age":718,"flushed_liters":0},{"oldest_age":1439,"flushed_liters":0},{"oldest_age":2158,"flushed_liters":0},{"oldest_age":2879,"flushed_liters":0},{"oldest_age":3598,"flushed_liters":0},{"oldest_age":4319,"flushed_liters":0},{"oldest_age":5038,"flushed_liters":0},{"oldest_age":5759,"flushed_liters":0},{"oldest_age":6478,"flushed_liters":0},{"oldest_age":6770,"flushed_liters":0},{"oldest_age":6491,"flushed_liters":0},{"oldest_age":6768,"flushed_liters":0},{"oldest_age":6490,"flushed_liters":0},{"oldest_age":6767,"flushed_liters":0},{"oldest_age":6490,"flushed_liters":0},{"oldest_age":6767,"flushed_liters":0},{"oldest_age":6490,"flushed_liters":0},{"oldest_age":6767,"flushed_liters":0},{"oldest_age":6490,"flushed_liters":0},{"oldest_age":6767,"flushed_liters":0},{"oldest_age":6490,"flushed_liters":0},{"oldest_age":6767,"flushed_liters":0},{"oldest_age":6490,"flushed_liters":0},{"oldest_age":6767,"flushed_liters":0},{"oldest_age":6490,"flushed_liters":0},{"oldest_age":6767,"flushed_liters":0},{"oldest_age":6490,"flushed_liters":0},{"oldest_age":6767,"flushed_liters":0},{"oldest_age":6490,"flushed_liters":0},{"oldest_age":6767,"flushed_liters":0},{"oldest_age":6490,"flushed_liters":0},{"oldest_age":6767,"flushed_liters":0},{"oldest_age":6490,"flushed_liters":0},{"oldest_age":6767,"flushed_liters":0},{"oldest_age":6490,"flushed_liters":0},{"oldest_age":6767,"flushed_liters":0},{"oldest_age":6490,"flushed_liters":0},{"oldest_age":6767,"flushed_liters":0},{"oldest_age":6490,"flushed_liters":0},{"oldest_age":6767,"flushed_liters":0},{"oldest_age":6490,"flushed_liters":0},{"oldest_age":6767,"flushed_liters":0}],"current":{"oldest_age":5860,"flushed_liters":0}}}},{"name":"Quarry Rd","place":{"east":4,"south":1},"plan":{"diameter":"mm100","meters":450,"homes":2,"daily_liters_per_home":400,"flush_minutes":10},"hydrant":"shut","record":{"oldest_age":23146,"flushed_liters":10000,"hydrant_liters":0,"last_flush":{"age_before":23037,"liters":10000,"outcome":{"out_of_use":7242}},"history":{"past":[{"oldest_age":718,"flushed_liters":0},{"oldest_age":1439,"flushed_liters":0},{"oldest_age":2158,"flushed_liters":0},{"oldest_age":2879,"flushed_liters":0},{"oldest_age":3598,"flushed_liters":0},{"oldest_age":4319,"flushed_liters":0},{"oldest_age":5038,"flushed_liters":0},{"oldest_age":5759,"flushed_liters":0},{"oldest_age":6478,"flushed_liters":0},{"oldest_age":7199,"flushed_liters":0},{"oldest_age":7918,"flushed_liters":0},{"oldest_age":8639,"flushed_liters":0},{"oldest_age":9358,"flushed_liters":0},{"oldest_age":10079,"flushed_liters":0},{"oldest_age":10798,"flushed_liters":0},{"oldest_age":11519,"flushed_liters":0},{"oldest_age":12238,"flushed_liters":0},{"oldest_age":12959,"flushed_liters":0},{"oldest_age":13678,"flushed_liters":0},{"oldest_age":14399,"flushed_liters":0},{"oldest_age":15118,"flushed_liters":0},{"oldest_age":15839,"flushed_liters":0},{"oldest_age":16558,"flushed_liters":0},{"oldest_age":17279,"flushed_liters":0},{"oldest_age":17998,"flushed_liters":0},{"oldest_age":18719,"flushed_liters":0},{"oldest_age":19438,"flushed_liters":0},{"oldest_age":20159,"flushed_liters":0},{"oldest_age":20878,"flushed_liters":0},{"oldest_age":21599,"flushed_liters":0},{"oldest_age":22318,"flushed_liters":0},{"oldest_age":23039,"flushed_liters":0},{"oldest_age":23141,"flushed_liters":0},{"oldest_age":23038,"flushed_liters":0},{"oldest_age":23138,"flushed_liters":0},{"oldest_age":23037,"flushed_liters":0},{"oldest_age":23146,"flushed_liters":0},{"oldest_age":23037,"flushed_liters":0},{"oldest_age":23146,"flushed_liters":0},{"oldest_age":23037,"flushed_liters":0},{"oldest_age":23146,"flushed_liters":0},{"oldest_age":23037,"flushed_liters":0}],"current":{"oldest_age":11562,"flushed_liters":10000}}}},{"name":"Elm Close","place":{"east":3,"south":1},"plan":{"diameter":"mm150","meters":250,"homes":2,"daily_liters_per_home":400,"flush_minutes":10},"hydrant":"shut","record":{"tap_age":13062,"oldest_age":14001,"flushed_liters":0,"hydrant_liters":0,"history":{"past":[{"oldest_age":718,"flushed_liters":0},{"oldest_age":1439,"flushed_liters":0},{"oldest_age":2158,"flushed_liters":0},{"oldest_age":2879,"flushed_liters":0},{"oldest_age":3598,"flushed_liters":0},{"oldest_age":4319,"flushed_liters":0},{"oldest_age":5038,"flushed_liters":0},{"oldest_age":5759,"flushed_liters":0},{"oldest_age":6478,"flushed_liters":0},{"oldest_age":7199,"flushed_liters":0},{"oldest_age":7918,"flushed_liters":0},{"oldest_age":8639,"flushed_liters":0},{"oldest_age":9358,"flushed_liters":0},{"oldest_age":10079,"flushed_liters":0},{"oldest_age":10798,"flushed_liters":0},{"oldest_age":11519,"flushed_liters":0},{"oldest_age":12238,"flushed_liters":0},{"oldest_age":12959,"flushed_liters":0},{"oldest_age":13678,"flushed_liters":0},{"oldest_age":14001,"flushed_liters":0},{"oldest_age":13694,"flushed_liters":0},{"oldest_age":13998,"flushed_liters":0},{"oldest_age":13693,"flushed_liters":0},{"oldest_age":13997,"flushed_liters":0},{"oldest_age":13693,"flushed_liters":0},{"oldest_age":13997,"flushed_liters":0},{"oldest_age":13693,"flushed_liters":0},{"oldest_age":13997,"flushed_liters":0},{"oldest_age":13693,"flushed_liters":0},{"oldest_age":13997,"flushed_liters":0},{"oldest_age":13693,"flushed_liters":0},{"oldest_age":13997,"flushed_liters":0},{"oldest_age":13693,"flushed_liters":0},{"oldest_age":13997,"flushed_liters":0},{"oldest_age":13693,"flushed_liters":0},{"oldest_age":13997,"flushed_liters":0},{"oldest_age":13693,"flushed_liters":0},{"oldest_age":13997,"flushed_liters":0},{"oldest_age":13693,"flushed_liters":0},{"oldest_age":13997,"flushed_liters":0},{"oldest_age":13693,"flushed_liters":0},{"oldest_age":13997,"flushed_liters":0}],"current":{"oldest_age":13062,"flushed_liters":0}}}},{"name":"Farm Track","place":{"east":4,"south":-1},"plan":{"diameter":"mm100","meters":200,"homes":0,"daily_liters_per_home":400,"flush_minutes":10},"hydrant":"shut","record":{"flushed_liters":0,"hydrant_liters":0,"history":{"past":[{"flushed_liters":0},{"flushed_liters":0},{"flushed_liters":0},{"flushed_liters":0},{"flushed_liters":0},{"flushed_liters":0},{"flushed_liters":0},{"flushed_liters":0},{"flushed_liters":0},{"flushed_liters":0},{"flushed_liters":0},{"flushed_liters":0},{"flushed_liters":0},{"flushed_liters":0},{"flushed_liters":0},{"flushed_liters":0},{"flushed_liters":0},{"flushed_liters":0},{"flushed_liters":0},{"flushed_liters":0},{"flushed_liters":0},{"flushed_liters":0},{"flushed_liters":0},{"flushed_liters":0},{"flushed_liters":0},{"flushed_liters":0},{"flushed_liters":0},{"flushed_liters":0},{"flushed_liters":0},{"flushed_liters":0},{"flushed_liters":0},{"flushed_liters":0},{"flushed_liters":0},{"flushed_liters":0},{"flushed_liters":0},{"flushed_liters":0},{"flushed_liters":0},{"flushed_liters":0},{"flushed_liters":0},{"flushed_liters":0},{"flushed_liters":0},{"flushed_liters":0}],"current":{"flushed_liters":0}}}}],"ledger":{"pumped":1176139,"used":974951,"flushed":10000,"drained":4418,"unmet":0},"tank_history":{"past":[{"oldest_age":719,"flushed_liters":0},{"oldest_age":1439,"flushed_liters":0},{"oldest_age":2159,"flushed_liters":0},{"oldest_age":2879,"flushed_liters":0},{"oldest_age":3599,"flushed_liters":0},{"oldest_age":4152,"flushed_liters":0},{"oldest_age":3634,"flushed_liters":0},{"oldest_age":4150,"flushed_liters":0},{"oldest_age":3633,"flushed_liters":0},{"oldest_age":4149,"flushed_liters":0},{"oldest_age":3633,"flushed_liters":0},{"oldest_age":4149,"flushed_liters":0},{"oldest_age":3633,"flushed_liters":0},{"oldest_age":4149,"flushed_liters":0},{"oldest_age":3633,"flushed_liters":0},{"oldest_age":4149,"flushed_liters":0},{"oldest_age":3633,"flushed_liters":0},{"oldest_age":4149,"flushed_liters":0},{"oldest_age":3633,"flushed_liters":0},{"oldest_age":4149,"flushed_liters":0},{"oldest_age":3633,"flushed_liters":0},{"oldest_age":4149,"flushed_liters":0},{"oldest_age":3633,"flushed_liters":0},{"oldest_age":4149,"flushed_liters":0},{"oldest_age":3633,"flushed_liters":0},{"oldest_age":4149,"flushed_liters":0},{"oldest_age":3633,"flushed_liters":0},{"oldest_age":4149,"flushed_liters":0},{"oldest_age":3633,"flushed_liters":0},{"oldest_age":4149,"flushed_liters":0},{"oldest_age":3633,"flushed_liters":0},{"oldest_age":4149,"flushed_liters":0},{"oldest_age":3633,"flushed_liters":0},{"oldest_age":4149,"flushed_liters":0},{"oldest_age":3633,"flushed_liters":0},{"oldest_age":4149,"flushed_liters":0},{"oldest_age":3633,"flushed_liters":0},{"oldest_age":4149,"flushed_liters":0},{"oldest_age":3633,"flushed_liters":0},{"oldest_age":4149,"flushed_liters":0},{"oldest_age":3633,"flushed_liters":0},{"oldest_age":4149,"flushed_liters":0}],"current":{"oldest_age":2988,"flushed_liters":0}},"streets_laid":12}
1a714183

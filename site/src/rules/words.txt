AAH ABACK ABACUS ABAFT ABALONE ABANDON ABASE ABASED ABASES ABASH ABASHED ABASHES ABASING ABATE
ABATED ABATES ABATING ABBE ABBES ABBESS ABBEY ABBEYS ABBOT ABBOTS ABDOMEN ABDUCT
ABDUCTS ABEAM ABED ABET ABETS ABETTED ABETTOR ABHOR ABHORS ABIDE ABIDES ABIDING ABILITY ABJECT
ABJURE ABJURED ABJURER ABJURES ABLATE ABLATED ABLATES ABLAZE ABLE ABLER ABLEST ABLOOM ABLY ABOARD
ABODE ABODES ABOLISH ABORT ABORTED ABORTS ABOUND ABOUNDS ABOUT ABOVE ABRADE ABRADED ABRADES ABREAST
ABRIDGE ABROAD ABRUPT ABS ABSCESS ABSCOND ABSEIL ABSEILS ABSENCE ABSENT ABSENTS ABSOLVE ABSORB
ABSORBS ABSTAIN ABSURD ABUSE ABUSED ABUSER ABUSERS ABUSES ABUSING ABUSIVE ABUT ABUTS ABUTTED ABUZZ
ABYSMAL ABYSS ABYSSAL ABYSSES ACACIA ACACIAS ACADEME ACADEMY ACCEDE ACCEDED ACCEDES ACCENT ACCENTS
ACCEPT ACCEPTS ACCESS ACCLAIM ACCORD ACCORDS ACCOST ACCOSTS ACCOUNT ACCRUAL ACCRUE ACCRUED ACCRUES
ACCUSE ACCUSED ACCUSER ACCUSES ACE ACED ACERBIC ACES ACETATE ACETIC ACETONE ACHE ACHED ACHENE
ACHENES ACHES ACHIER ACHIEST ACHIEVE ACHING ACHOO ACHY ACID ACIDIC ACIDIFY ACIDITY ACIDLY ACIDS
ACING ACME ACMES ACNE ACOLYTE ACONITE ACORN ACORNS ACQUIRE ACQUIT ACQUITS ACRE ACREAGE ACRES ACRID
ACRIDER ACRIDLY ACROBAT ACRONYM ACROSS ACRYLIC ACT ACTED ACTING ACTION ACTIONS ACTIVE ACTIVES ACTOR
ACTORS ACTRESS ACTS ACTUAL ACTUARY ACTUATE ACUITY ACUMEN ACUTE ACUTELY ACUTER ACUTES ACUTEST AD
ADAGE ADAGES ADAGIO ADAGIOS ADAMANT ADAPT ADAPTED ADAPTER ADAPTS ADD ADDABLE ADDED ADDEND ADDENDA
ADDENDS ADDER ADDERS ADDICT ADDICTS ADDING ADDLE ADDLED ADDLES ADDLING ADDRESS ADDS ADDUCE ADDUCED
ADDUCES ADENINE ADENOID ADEPT ADEPTLY ADEPTS ADHERE ADHERED ADHERES ADIEU ADIEUS ADIOS ADIPOSE
ADJOIN ADJOINS ADJOURN ADJUDGE ADJUNCT ADJURE ADJURED ADJURES ADJUST ADJUSTS ADMAN ADMEN ADMIN
ADMINS ADMIRAL ADMIRE ADMIRED ADMIRER ADMIRES ADMIT ADMITS ADMIX ADMIXED ADMIXES ADO ADOBE ADOBES
ADOPT ADOPTED ADOPTER ADOPTS ADORE ADORED ADORER ADORERS ADORES ADORING ADORN ADORNED ADORNS ADRENAL
ADRIFT ADROIT ADS ADSORB ADSORBS ADULATE ADULT ADULTS ADVANCE ADVENT ADVENTS ADVERB ADVERBS ADVERSE
ADVERT ADVERTS ADVICE ADVISE ADVISED ADVISER ADVISES ADWARE ADZE ADZES AEGIS AERATE AERATED AERATES
AERATOR AERIAL AERIALS AERIE AERIES AEROBIC AEROSOL AFAR AFFABLE AFFABLY AFFAIR AFFAIRS AFFECT
AFFECTS AFFIRM AFFIRMS AFFIX AFFIXED AFFIXES AFFLICT AFFORD AFFORDS AFFRAY AFFRAYS AFFRONT AFGHAN
AFGHANS AFIELD AFIRE AFLAME AFLOAT AFOOT AFOUL AFRAID AFRESH AFT AFTER AFTERS AGAIN AGAINST AGAPE
AGAR AGATE AGATES AGAVE AGE AGED AGEISM AGEIST AGEISTS AGELESS AGENCY AGENDA AGENDAS AGENT AGENTS
AGES AGGRO AGHAST AGILE AGILELY AGILITY AGING AGINGS AGITATE AGLEAM AGLOW AGO AGOG AGONIES AGONISE
AGONIZE AGONY AGREE AGREED AGREES AGROUND AGUE AH AHA AHCHOO AHEAD AHEM AHOY AID AIDE AIDED AIDES
AIDING AIDS AIL AILED AILERON AILING AILMENT AILS AIM AIMED AIMING AIMLESS AIMS AIR AIRBAG AIRBAGS
AIRBASE AIRBED AIRBEDS AIRBUS AIRCREW AIRDROP AIRED AIRFARE AIRFLOW AIRFOIL AIRGUNS AIRHEAD AIRIER
AIRIEST AIRILY AIRING AIRINGS AIRLESS AIRLIFT AIRLINE AIRLOCK AIRMAIL AIRMAN AIRMEN AIRPLAY AIRPORT
AIRS AIRSHIP AIRSHOW AIRSICK AIRTIME AIRWAY AIRWAYS AIRY AISLE AISLES AITCH AITCHES AJAR AKIMBO AKIN
ALACK ALARM ALARMED ALARMS ALAS ALB ALBEIT ALBINO ALBINOS ALBS ALBUM ALBUMEN ALBUMIN ALBUMS ALCHEMY
ALCOHOL ALCOVE ALCOVES ALDER ALDERS ALE ALEMBIC ALERT ALERTED ALERTLY ALERTS ALES ALEWIFE ALFALFA
ALGA ALGAE ALGAL ALGEBRA ALIAS ALIASED ALIASES ALIBI ALIBIED ALIBIS ALIEN ALIENED ALIENS ALIGHT
ALIGHTS ALIGN ALIGNED ALIGNER ALIGNS ALIKE ALIMENT ALIMONY ALIVE ALIYAH ALIYAHS ALKALI ALKYD ALKYDS
ALL ALLAY ALLAYED ALLAYS ALLEGE ALLEGED ALLEGES ALLEGRO ALLELE ALLELES ALLERGY ALLEY ALLEYS ALLIED
ALLIES ALLOT ALLOTS ALLOVER ALLOW ALLOWED ALLOWS ALLOY ALLOYED ALLOYS ALLUDE ALLUDED ALLUDES ALLURE
ALLURED ALLURES ALLY ALLYING ALMANAC ALMOND ALMONDS ALMONER ALMOST ALMS ALOE ALOES ALOFT ALOHA
ALOHAS ALONE ALONG ALOOF ALOOFLY ALOUD ALP ALPACA ALPACAS ALPHA ALPHAS ALPINE ALPINES ALPS ALREADY
ALRIGHT ALSO ALT ALTAR ALTARS ALTER ALTERED ALTERS ALTO ALTOS ALTS ALUM ALUMINA ALUMNA ALUMNAE
ALUMNI ALUMNUS ALUMS ALWAYS AM AMALGAM AMASS AMASSED AMASSES AMATEUR AMATORY AMAZE AMAZED AMAZES
AMAZING AMAZON AMAZONS AMBER AMBIENT AMBIT AMBLE AMBLED AMBLER AMBLERS AMBLES AMBLING AMBUSH AMEN
AMEND AMENDED AMENDS AMENITY AMERCE AMERCED AMERCES AMIABLE AMIABLY AMID AMIDE AMIDES AMIGO AMIGOS
AMINO AMISS AMITY AMMETER AMMO AMMONIA AMNESIA AMNESIC AMNESTY AMNION AMNIONS AMOEBA AMOEBAE AMOEBAS
AMOEBIC AMOK AMONG AMONGST AMORAL AMOROUS AMOUNT
AMOUNTS AMOUR AMOURS AMP AMPERE AMPERES AMPHORA AMPLE
AMPLER AMPLEST AMPLIFY AMPLY AMPS AMPULE AMPULES AMPUTEE AMULET AMULETS AMUSE AMUSED AMUSES AMUSING
AMYLASE AN ANAGRAM ANALLY ANALOG ANALOGS ANALOGY ANALYST ANALYZE ANAPEST ANARCHY ANATOMY ANCHOR
ANCHORS ANCHOVY ANCIENT AND ANDANTE ANDIRON ANDROID ANEMIA ANEMIC ANEMONE ANENT ANEW ANGEL ANGELIC
ANGELS ANGER ANGERED ANGERS ANGINA ANGLE ANGLED ANGLER ANGLERS ANGLES ANGLING ANGORA ANGORAS ANGRIER
ANGRILY ANGRY ANGST ANGUISH ANGULAR ANILINE ANIMAL ANIMALS ANIMATE ANIME ANIMISM ANIMIST ANIMUS
ANION ANIONIC ANIONS ANISE ANISEED ANKH ANKHS ANKLE ANKLES ANKLET ANKLETS ANNALS ANNEAL ANNEALS
ANNELID ANNEX ANNEXED ANNEXES ANNOY ANNOYED ANNOYS ANNUAL ANNUALS ANNUITY ANNUL ANNULAR ANNULS ANODE
ANODES ANODISE ANODIZE ANODYNE ANOINT ANOINTS ANOMALY ANON ANONS ANORAK ANORAKS ANOTHER ANSWER
ANSWERS ANT ANTACID ANTE ANTED ANTEING ANTENNA ANTES ANTHEM ANTHEMS ANTHER ANTHERS ANTHILL ANTHRAX
ANTI ANTIC ANTICS ANTIGEN ANTIQUE ANTIS ANTIWAR ANTLER ANTLERS ANTONYM ANTS ANTSIER ANTSY
ANVIL ANVILS ANXIETY ANXIOUS ANY ANYBODY ANYHOW ANYMORE ANYONE ANYTIME ANYWAY ANYWAYS ANYWISE
AORTA AORTAS AORTIC APACE APART APATHY APATITE APE APED APELIKE APES APEX APEXES APHASIA APHASIC
APHELIA APHID APHIDS APIARY APICAL APIECE APING APISH APISHLY APLENTY APLOMB APOGEE APOGEES APOLOGY
APOSTLE APP APPALL APPALLS APPAREL APPEAL APPEALS APPEAR APPEARS APPEASE APPEND APPENDS APPLAUD
APPLE APPLES APPLET APPLETS APPLIED APPLIER APPLIES APPLY APPOINT APPOSE APPOSED APPOSES APPRISE
APPROVE APPS APRICOT APRON APRONS APROPOS APSE APSES APT APTER APTEST APTLY APTNESS AQUA AQUAS
AQUATIC AQUAVIT AQUEOUS AQUIFER ARABLE ARBITER ARBOR ARBORS ARBOUR ARBOURS ARBUTUS ARC ARCADE
ARCADES ARCANE ARCED ARCH ARCHAIC ARCHED ARCHER ARCHERS ARCHERY ARCHES ARCHEST ARCHING ARCHIVE
ARCHLY ARCHWAY ARCING ARCS ARCTIC ARCTICS ARDENT ARDOR ARDORS ARDOUR ARDOURS ARDUOUS ARE AREA AREAL
AREAS ARENA ARENAS ARES ARGENT ARGON ARGOSY ARGOT ARGOTS ARGUE ARGUED ARGUER ARGUERS ARGUES ARGUING
ARGYLE ARGYLES ARIA ARIAS ARID ARIDITY ARIDLY ARIGHT ARISE ARISEN ARISES ARISING ARK ARKS ARM ARMADA
ARMADAS ARMBAND ARMED ARMFUL ARMFULS ARMHOLE ARMIES ARMING ARMLET ARMLETS ARMLOAD ARMOR ARMORED
ARMORER ARMORS ARMORY ARMOUR ARMOURS ARMOURY ARMPIT ARMPITS ARMREST ARMS ARMY AROMA AROMAS AROSE
AROUND AROUSAL AROUSE AROUSED AROUSES ARRAIGN ARRANGE ARRANT ARRAS ARRASES ARRAY ARRAYED ARRAYS
ARREARS ARREST ARRESTS ARRIVAL ARRIVE ARRIVED ARRIVES ARROW ARROWS ARROYO ARROYOS ARSENAL
ARSENIC ARSING ARSON ART ARTERY ARTFUL ARTICLE ARTIER ARTIEST ARTISAN ARTIST ARTISTE ARTISTS ARTLESS
ARTS ARTSIER ARTSY ARTWORK ARTY ARUGULA ARUM ARUMS AS ASCEND ASCENDS ASCENT ASCENTS ASCETIC ASCOT
ASCOTS ASCRIBE ASEPTIC ASEXUAL ASH ASHAMED ASHCAN ASHCANS ASHED ASHEN ASHES ASHIER ASHIEST ASHING
ASHLAR ASHLARS ASHORE ASHRAM ASHRAMS ASHTRAY ASHY ASIDE ASIDES ASININE ASK ASKANCE ASKED ASKEW
ASKING ASKS ASLANT ASLEEP ASOCIAL ASP ASPECT ASPECTS ASPEN ASPENS ASPHALT ASPIC ASPICS ASPIRE
ASPIRED ASPIRES ASPIRIN ASPS ASSAIL ASSAILS ASSAULT ASSAY ASSAYED ASSAYER ASSAYS ASSENT ASSENTS
ASSERT ASSERTS ASSESS ASSET ASSETS ASSIGN ASSIGNS ASSIST ASSISTS ASSIZE ASSIZES ASSORT ASSORTS
ASSUAGE ASSUME ASSUMED ASSUMES ASSURE ASSURED ASSURES ASTER ASTERN ASTERS ASTHMA ASTIR ASTOUND
ASTRAL ASTRAY ASTRIDE ASTUTE ASTUTER ASUNDER ASYLUM ASYLUMS AT ATAVISM ATAVIST ATAXIA ATAXIC ATAXICS
ATE ATELIER ATHEISM ATHEIST ATHIRST ATHLETE ATHWART ATILT ATISHOO ATLAS ATLASES ATOLL ATOLLS ATOM
ATOMIC ATOMISE ATOMIZE ATOMS ATONAL ATONE ATONED ATONES ATONING ATOP ATRIA ATRIAL ATRIUM ATROPHY
ATTACH ATTACHE ATTACK ATTACKS ATTAIN ATTAINS ATTAR ATTEMPT ATTEND ATTENDS ATTEST ATTESTS ATTIC
ATTICS ATTIRE ATTIRED ATTIRES ATTRACT ATTUNE ATTUNED ATTUNES AUBURN AUCTION AUDIBLE AUDIBLY AUDIO
AUDIOS AUDIT AUDITED AUDITOR AUDITS AUGER AUGERS AUGHT AUGHTS AUGMENT AUGUR AUGURED AUGURS AUGURY
AUGUST AUK AUKS AUNT AUNTIE AUNTIES AUNTS AURA AURAL AURALLY AURAS AUREOLE AURICLE AURORA AURORAS
AUSPICE AUSTERE AUSTRAL AUTHOR AUTHORS AUTISM AUTO AUTOPSY AUTOS AUTUMN AUTUMNS AUXIN AVAIL AVAILED
AVAILS AVARICE AVAST AVATAR AVATARS AVAUNT AVENGE AVENGED AVENGER AVENGES AVENUE AVENUES AVER
AVERAGE AVERRED AVERS AVERSE AVERT AVERTED AVERTS AVIAN AVIARY AVIATOR AVID AVIDITY AVIDLY AVIONIC
AVOCADO AVOID AVOIDED AVOIDS AVOUCH AVOW AVOWAL AVOWALS AVOWED AVOWING AVOWS AW AWAIT AWAITED AWAITS
AWAKE AWAKEN AWAKENS AWAKES AWAKING AWARD AWARDED AWARDEE AWARDS AWARE AWASH AWAY AWE AWED AWEIGH
AWES AWESOME AWFUL AWFULLY AWHILE AWING AWKWARD AWL AWLS AWN AWNING AWNINGS AWNS AWOKE AWOKEN AWRY
AX AXE AXED AXES AXIAL AXIALLY AXING AXIOM AXIOMS AXIS AXLE AXLES AXOLOTL AXON AXONS AYAH AYAHS AYE
AYES AZALEA AZALEAS AZIMUTH AZURE AZURES
BAA BAAED BAAING BAAS BABBLE BABBLED BABBLER BABBLES BABE BABEL BABELS BABES BABIED BABIER BABIES
BABIEST BABOON BABOONS BABY BABYING BABYISH BABYSAT BABYSIT BACCY BACILLI BACK BACKBIT BACKED BACKER
BACKERS BACKHOE BACKING BACKLOG BACKS BACKUP BACKUPS BACON BAD BADDER BADDEST BADDIE BADDIES BADE
BADGE BADGER BADGERS BADGES BADLY BADMAN BADMEN BADNESS BAFFLE BAFFLED BAFFLER BAFFLES BAG BAGEL
BAGELS BAGFUL BAGFULS BAGGAGE BAGGED BAGGIE BAGGIER BAGGIES BAGGILY BAGGING BAGGY BAGPIPE BAGS BAH
BAHT BAHTS BAIL BAILED BAILEY BAILEYS BAILIFF BAILING BAILOUT BAILS BAIRN BAIRNS BAIT BAITED BAITING
BAITS BAIZE BAKE BAKED BAKER BAKERS BAKERY BAKES BAKING BAKLAVA BALANCE BALBOA BALBOAS BALCONY BALD
BALDED BALDER BALDEST BALDIES BALDING BALDLY BALDRIC BALDS BALDY BALE BALED BALEEN BALEFUL BALER
BALERS BALES BALING BALK BALKED BALKIER BALKING BALKS BALKY BALL BALLAD BALLADS BALLAST BALLED
BALLET BALLETS BALLING BALLOON BALLOT BALLOTS BALLS BALLSED BALLSES BALLSY BALLY BALM BALMIER BALMS
BALMY BALONEY BALSA BALSAM BALSAMS BALSAS BAMBOO BAMBOOS BAN BANAL BANALLY BANANA BANANAS BAND
BANDAGE BANDBOX BANDEAU BANDED BANDIED BANDIER BANDIES BANDING BANDIT BANDITS BANDS BANDY BANE
BANEFUL BANES BANG BANGED BANGER BANGING BANGLE BANGLES BANGS BANI BANISH BANJO BANJOS BANK BANKED
BANKER BANKERS BANKING BANKS BANNED BANNER BANNERS BANNING BANNOCK BANNS BANQUET BANS BANSHEE BANTAM
BANTAMS BANTER BANTERS BANYAN BANYANS BANZAI BANZAIS BAOBAB BAOBABS BAP BAPS BAPTISE BAPTISM BAPTIST
BAPTIZE BAR BARB BARBED BARBEL BARBELL BARBELS BARBER BARBERS BARBIE BARBIES BARBING BARBS BARD
BARDIC BARDS BARE BARED BARELY BARER BARES BAREST BARF BARFED BARFING BARFLY BARFS BARGAIN BARGE
BARGED BARGES BARGING BARHOP BARHOPS BARING BARISTA BARIUM BARK BARKED BARKEEP BARKER BARKERS
BARKING BARKS BARLEY BARMAID BARMAN BARMEN BARMIER BARMY BARN BARNEY BARNEYS BARNS BARON BARONET
BARONS BARONY BAROQUE BARQUE BARQUES BARRACK BARRAGE BARRE BARRED BARREL BARRELS BARREN BARRENS
BARRES BARRIER BARRING BARRIO BARRIOS BARROOM BARROW BARROWS BARS BARTER BARTERS BARYON BARYONS
BASAL BASALLY BASALT BASE BASED BASELY BASEMAN BASEMEN BASER BASES BASEST BASH BASHED BASHES BASHFUL
BASHING BASIC BASICS BASIL BASIN BASING BASINS BASIS BASK BASKED BASKET BASKETS BASKING BASKS BASQUE
BASQUES BASS BASSES BASSET BASSETS BASSIST BASSO BASSOON BASSOS BAST BASTE BASTED BASTER
BASTERS BASTES BASTING BASTION BAT BATCH BATCHED BATCHES BATE BATED BATES BATH BATHE BATHED BATHER
BATHERS BATHES BATHING BATHMAT BATHOS BATHS BATHTUB BATIK BATIKS BATING BATISTE BATMAN BATMEN BATON
BATONS BATS BATSMAN BATSMEN BATTED BATTEN BATTENS BATTER BATTERS BATTERY BATTIER BATTING BATTLE
BATTLED BATTLER BATTLES BATTY BAUBLE BAUBLES BAUD BAUDS BAUXITE BAWD BAWDIER BAWDILY BAWDS BAWDY
BAWL BAWLED BAWLING BAWLS BAY BAYED BAYING BAYONET BAYOU BAYOUS BAYS BAZAAR BAZAARS BAZOOKA BE BEACH
BEACHED BEACHES BEACON BEACONS BEAD BEADED BEADIER BEADING BEADLE BEADLES BEADS BEADY BEAGLE BEAGLES
BEAK BEAKED BEAKER BEAKERS BEAKS BEAM BEAMED BEAMING BEAMS BEAN BEANBAG BEANED BEANIE BEANIES
BEANING BEANS BEAR BEARD BEARDED BEARDS BEARER BEARERS BEARING BEARISH BEARS BEAST BEASTLY BEASTS
BEAT BEATEN BEATER BEATERS BEATIFY BEATING BEATNIK BEATS BEAU BEAUS BEAUT BEAUTS BEAUTY BEAVER
BEAVERS BEBOP BEBOPS BECALM BECALMS BECAME BECAUSE BECK BECKON BECKONS BECKS BECLOUD BECOME BECOMES
BED BEDAUB BEDAUBS BEDBUG BEDBUGS BEDDED BEDDER BEDDING BEDECK BEDECKS BEDEVIL BEDHEAD BEDIM BEDIMS
BEDIZEN BEDLAM BEDLAMS BEDPAN BEDPANS BEDPOST BEDROCK BEDROLL BEDROOM BEDS BEDSIDE BEDSIT BEDSITS
BEDSORE BEDTIME BEE BEECH BEECHES BEEF BEEFED BEEFIER BEEFING BEEFS BEEFY BEEHIVE BEELINE BEEN BEEP
BEEPED BEEPER BEEPERS BEEPING BEEPS BEER BEERIER BEERS BEERY BEES BEESWAX BEET BEETLE BEETLED
BEETLES BEETS BEEVES BEFALL BEFALLS BEFELL BEFIT BEFITS BEFOG BEFOGS BEFORE BEFOUL BEFOULS BEG BEGAN
BEGAT BEGET BEGETS BEGGAR BEGGARS BEGGARY BEGGED BEGGING BEGIN BEGINS BEGONE BEGONIA BEGOT BEGRIME
BEGS BEGUILE BEGUINE BEGUM BEGUMS BEGUN BEHALF BEHAVE BEHAVED BEHAVES BEHEAD BEHEADS BEHELD BEHEST
BEHESTS BEHIND BEHINDS BEHOLD BEHOLDS BEHOOVE BEIGE BEING BEINGS BEJEWEL BELABOR BELATED BELAY
BELAYED BELAYS BELCH BELCHED BELCHES BELFRY BELIE BELIED BELIEF BELIEFS BELIES BELIEVE BELL BELLBOY
BELLE BELLED BELLES BELLHOP BELLIED BELLIES BELLING BELLMAN BELLMEN BELLOW BELLOWS BELLS BELLY
BELONG BELONGS BELOVED BELOW BELT BELTED BELTING BELTS BELTWAY BELUGA BELUGAS BELYING BEMIRE BEMIRED
BEMIRES BEMOAN BEMOANS BEMUSE BEMUSED BEMUSES BENCH BENCHED BENCHES BEND BENDER BENDERS BENDIER
BENDING BENDS BENDY BENEATH BENEFIT BENIGN BENT BENTS BENUMB BENUMBS BENZENE BENZINE BEQUEST BERATE
BERATED BERATES BEREAVE BEREFT BERET BERETS BERG BERGS BERK BERKS BERM BERMS BERRIED BERRIES BERRY
BERSERK BERTH BERTHED BERTHS BERYL BERYLS BESEECH BESEEM BESEEMS BESET BESETS BESIDE BESIDES BESIEGE
BESMEAR BESOM BESOMS BESOT BESOTS BESPEAK BESPOKE BEST BESTED BESTIAL BESTING BESTIR BESTIRS BESTOW
BESTOWS BESTREW BESTS BET BETA BETAKE BETAKEN BETAKES BETAS BETCHA BETEL BETHINK BETIDE BETIDED
BETIDES BETIMES BETOKEN BETOOK BETRAY BETRAYS BETROTH BETS BETTER BETTERS BETTING BETTOR BETTORS
BETWEEN BETWIXT BEVEL BEVELED BEVELS BEVIES BEVVIES BEVVY BEVY BEWAIL BEWAILS BEWARE BEWARED BEWARES
BEWITCH BEY BEYOND BEYS BEZEL BEZELS BHAJI BIAS BIASED BIASES BIASING BIB BIBLE BIBLES BIBS BICARB
BICARBS BICEP BICEPS BICKER BICKERS BICYCLE BID BIDDEN BIDDER BIDDERS BIDDIES BIDDING BIDDY BIDE
BIDES BIDET BIDETS BIDING BIDS BIER BIERS BIFF BIFFED BIFFING BIFFS BIFOCAL BIG BIGAMY BIGGER
BIGGEST BIGGIE BIGGIES BIGGISH BIGHEAD BIGHORN BIGHT BIGHTS BIGNESS BIGOT BIGOTED BIGOTRY BIGOTS
BIGWIG BIGWIGS BIJOU BIJOUX BIKE BIKED BIKER BIKERS BIKES BIKING BIKINI BIKINIS BILE BILGE BILGES
BILIOUS BILK BILKED BILKER BILKERS BILKING BILKS BILL BILLED BILLET BILLETS BILLIES BILLING BILLION
BILLOW BILLOWS BILLOWY BILLS BILLY BIMBO BIMBOS BIN BINARY BIND BINDER BINDERS BINDERY BINDING BINDS
BINGE BINGED BINGES BINGO BINMAN BINMEN BINNED BINNING BINS BIO BIOLOGY BIOMASS BIONIC BIONICS
BIOPIC BIOPICS BIOPSY BIOS BIOTIN BIPED BIPEDAL BIPEDS BIPLANE BIPOLAR BIRCH BIRCHED BIRCHES BIRD
BIRDED BIRDER BIRDERS BIRDIE BIRDIED BIRDIES BIRDING BIRDS BIRETTA BIRTH BIRTHED BIRTHER BIRTHS
BISCUIT BISECT BISECTS BISHOP BISHOPS BISMUTH BISON BISQUE BISTRO BISTROS BIT
BITCOIN BITE BITER BITERS BITES BITING BITMAP BITMAPS BITS BITTEN BITTER BITTERN BITTERS
BITTIER BITTY BITUMEN BIVALVE BIVOUAC BIZ BIZARRE BLAB BLABBED BLABBER BLABS BLACK BLACKED BLACKEN
BLACKER BLACKLY BLACKS BLADDER BLADE BLADED BLADES BLAG BLAGGED BLAGS BLAH BLAHS BLAME BLAMED BLAMER
BLAMES BLAMING BLAMMO BLANCH BLAND BLANDER BLANDLY BLANK BLANKED BLANKER BLANKET BLANKLY BLANKS
BLARE BLARED BLARES BLARING BLARNEY BLASE BLAST BLASTED BLASTER BLASTS BLAT BLATANT BLATHER BLATS
BLAZE BLAZED BLAZER BLAZERS BLAZES BLAZING BLAZON BLAZONS BLEACH BLEAK BLEAKER BLEAKLY BLEAR BLEARY
BLEAT BLEATED BLEATS BLED BLEED BLEEDER BLEEDS BLEEP BLEEPED BLEEPER BLEEPS BLEMISH BLENCH BLEND
BLENDED BLENDER BLENDS BLESS BLESSED BLESSES BLETCH BLEW BLIGHT BLIGHTS BLIMEY BLIMP BLIMPS BLIND
BLINDED BLINDER BLINDLY BLINDS BLING BLINI BLINIS BLINK BLINKED BLINKER BLINKS BLINTZ BLINTZE BLIP
BLIPS BLISS BLISTER BLITHE BLITHER BLITZ BLITZED BLITZES BLIVET BLIVETS BLOAT BLOATED BLOATER BLOATS
BLOB BLOBBED BLOBS BLOC BLOCK BLOCKED BLOCKER BLOCKS BLOCS BLOG BLOGGED BLOGGER BLOGS BLOKE BLOKES
BLOKISH BLOND BLONDE BLONDER BLONDES BLONDS BLOOD BLOODED BLOODS BLOODY BLOOM BLOOMED BLOOMER BLOOMS
BLOOP BLOOPED BLOOPER BLOOPS BLOSSOM BLOT BLOTCH BLOTCHY BLOTS BLOTTED BLOTTER BLOTTO BLOUSE BLOUSED
BLOUSES BLOW BLOWER BLOWERS BLOWFLY BLOWGUN BLOWIER BLOWING BLOWN BLOWOUT BLOWS BLOWUP BLOWUPS BLOWY
BLOWZY BLUBBER BLUE BLUED BLUEISH BLUER BLUES BLUEST BLUESY BLUET BLUETS BLUFF BLUFFED BLUFFER
BLUFFLY BLUFFS BLUING BLUISH BLUNDER BLUNT BLUNTED BLUNTER BLUNTLY BLUNTS BLUR BLURB BLURBS BLURRED
BLURRY BLURS BLURT BLURTED BLURTS BLUSH BLUSHED BLUSHER BLUSHES BLUSTER BOA BOAR BOARD BOARDED
BOARDER BOARDS BOARS BOAS BOAST BOASTED BOASTER BOASTS BOAT BOATED BOATER BOATERS BOATING BOATMAN
BOATMEN BOATS BOB BOBBED BOBBIES BOBBIN BOBBING BOBBINS BOBBLE BOBBLED BOBBLES BOBBY BOBCAT BOBCATS
BOBS BOBSLED BOBTAIL BOCCIE BOCK BOD BODE BODED BODEGA BODEGAS BODES BODGE BODGED BODGES BODGING
BODICE BODICES BODIED BODIES BODILY BODING BODKIN BODKINS BODS BODY BOFFIN BOFFINS BOFFO BOG BOGEY
BOGEYED BOGEYS BOGGED BOGGIER BOGGING BOGGLE BOGGLED BOGGLES BOGGY BOGIE BOGIES BOGON BOGS BOGUS
BOGYMAN BOGYMEN BOIL BOILED BOILER BOILERS BOILING BOILS BOINK BOINKED BOINKS BOLA BOLAS BOLD BOLDER
BOLDEST BOLDLY BOLE BOLERO BOLEROS BOLES BOLIVAR BOLL BOLLARD BOLLIX BOLLS BOLOGNA BOLSHIE BOLSTER
BOLT BOLTED BOLTING BOLTS BOLUS BOLUSES BOMB BOMBARD BOMBAST BOMBED BOMBER BOMBERS BOMBING BOMBS
BONANZA BONBON BONBONS BONCE BONCES BOND BONDAGE BONDED BONDING BONDMAN BONDMEN BONDS BONE BONED
BONES BONFIRE BONG BONGED BONGING BONGO BONGOS BONGS BONIER BONIEST BONING BONITO
BONITOS BONK BONKED BONKERS BONKING BONKS BONNET BONNETS BONNIER BONNY BONOBO BONOBOS BONSAI BONUS
BONUSES BONY BOO BOOBED BOOBING BOOBY BOODLE BOODLES BOOED BOOGER BOOGERS BOOGIE
BOOGIED BOOGIES BOOHOO BOOHOOS BOOING BOOK BOOKED BOOKEND BOOKIE BOOKIES BOOKING BOOKISH BOOKLET
BOOKS BOOM BOOMBOX BOOMED BOOMER BOOMERS BOOMING BOOMS BOON BOONIES BOONS BOOR BOORISH BOORS BOOS
BOOST BOOSTED BOOSTER BOOSTS BOOT BOOTED BOOTEE BOOTEES BOOTH BOOTHS BOOTIES BOOTING BOOTLEG BOOTS
BOOTY BOOZE BOOZED BOOZER BOOZERS BOOZES BOOZIER BOOZING BOOZY BOP BOPPED BOPPING BOPS BORAX BORDER
BORDERS BORE BORED BOREDOM BORER BORERS BORES BORING BORN BORNE BORON BOROUGH BORROW BORROWS BORSCHT
BORSTAL BORZOI BORZOIS BOSH BOSOM BOSOMS BOSOMY BOSS BOSSED BOSSES BOSSIER BOSSILY BOSSING BOSSISM
BOSSY BOT BOTANIC BOTANY BOTCH BOTCHED BOTCHER BOTCHES BOTH BOTHER BOTHERS BOTNET BOTS BOTTLE
BOTTLED BOTTLER BOTTLES BOTTOM BOTTOMS BOUDOIR BOUGH BOUGHS BOUGHT BOULDER BOULES BOUNCE BOUNCED
BOUNCER BOUNCES BOUNCY BOUND BOUNDED BOUNDEN BOUNDER BOUNDS BOUNTY BOUQUET BOURBON BOUT BOUTS BOVINE
BOVINES BOVVER BOW BOWED BOWEL BOWELS BOWER BOWERS BOWING BOWL BOWLED BOWLEG BOWLEGS BOWLER BOWLERS
BOWLFUL BOWLINE BOWLING BOWLS BOWMAN BOWMEN BOWS BOWWOW BOWWOWS BOX BOXCAR BOXCARS BOXED BOXEN BOXER
BOXERS BOXES BOXIER BOXIEST BOXING BOXLIKE BOXROOM BOXWOOD BOXY BOY BOYCOTT BOYHOOD BOYISH BOYS BOZO
BOZOS BRA BRACE BRACED BRACER BRACERO BRACERS BRACES BRACING BRACKEN BRACKET BRACT BRACTS BRAD
BRADAWL BRADS BRAE BRAES BRAG BRAGGED BRAGGER BRAGS BRAID BRAIDED BRAIDS BRAILLE BRAIN BRAINED
BRAINS BRAINY BRAISE BRAISED BRAISES BRAKE BRAKED BRAKES BRAKING BRAMBLE BRAMBLY BRAN BRANCH BRAND
BRANDED BRANDER BRANDS BRANDY BRAS BRASH BRASHER BRASHLY BRASS BRASSES BRASSY BRAT BRATS BRATTY
BRAVADO BRAVE BRAVED BRAVELY BRAVER BRAVERY BRAVES BRAVEST BRAVING BRAVO BRAVOS BRAVURA BRAWL
BRAWLED BRAWLER BRAWLS BRAWN BRAWNY BRAY BRAYED BRAYING BRAYS BRAZE BRAZED BRAZEN BRAZENS BRAZER
BRAZERS BRAZES BRAZIER BRAZING BREACH BREAD BREADED BREADS BREADTH BREAK BREAKER BREAKS BREAKUP
BREAM BREAMS BREAST BREASTS BREATH BREATHE BREATHS BREATHY BRED BREECH BREED BREEDER BREEDS BREEZE
BREEZED BREEZES BREEZY BREVE BREVES BREVET BREVETS BREVITY BREW BREWED BREWER BREWERS BREWERY
BREWING BREWPUB BREWS BRIBE BRIBED BRIBER BRIBERS BRIBERY BRIBES BRIBING BRICK BRICKED BRICKIE
BRICKS BRIDAL BRIDALS BRIDE BRIDES BRIDGE BRIDGED BRIDGES BRIDLE BRIDLED BRIDLES BRIE BRIEF BRIEFED
BRIEFER BRIEFLY BRIEFS BRIER BRIERS BRIG BRIGADE BRIGAND BRIGHT BRIGHTS BRIGS BRILL BRIM BRIMFUL
BRIMMED BRIMS BRINDLE BRINE BRING BRINGER BRINGS BRINIER BRINK BRINKS BRINY BRIOCHE BRISK BRISKED
BRISKER BRISKET BRISKLY BRISKS BRISTLE BRISTLY BRITTLE BRO BROACH BROAD BROADEN BROADER BROADLY
BROADS BROCADE BROGAN BROGANS BROGUE BROGUES BROIL BROILED BROILER BROILS BROKE BROKEN BROKER
BROKERS BROLLY BROMIDE BROMINE BRONC BRONCHI BRONCO BRONCOS BRONCS BRONZE BRONZED BRONZES BRONZY
BROOCH BROOD BROODED BROODER BROODS BROODY BROOK BROOKED BROOKS BROOM BROOMS BROS BROTH BROTHEL
BROTHER BROTHS BROUGHT BROW BROWN BROWNED BROWNER BROWNIE BROWNS BROWS BROWSE BROWSED BROWSER
BROWSES BRR BRUIN BRUINS BRUISE BRUISED BRUISER BRUISES BRUIT BRUITED BRUITS BRUNCH BRUNET BRUNETS
BRUNT BRUSH BRUSHED BRUSHES BRUSQUE BRUTAL BRUTE BRUTES BRUTISH BUB BUBBLE BUBBLED BUBBLES BUBBLY
BUBO BUBOES BUBS BUCK BUCKED BUCKET BUCKETS BUCKEYE BUCKING BUCKLE BUCKLED BUCKLER BUCKLES BUCKRAM
BUCKS BUCKSAW BUCOLIC BUD BUDDED BUDDIES BUDDING BUDDY BUDGE BUDGED BUDGES BUDGET BUDGETS BUDGIE
BUDGIES BUDGING BUDS BUFF BUFFALO BUFFED BUFFER BUFFERS BUFFET BUFFETS BUFFING BUFFOON BUFFS BUG
BUGABOO BUGBEAR BUGGED BUGGIER BUGGIES BUGGING BUGGY BUGLE BUGLED BUGLER
BUGLERS BUGLES BUGLING BUGS BUILD BUILDER BUILDS BUILDUP BUILT BUILTIN BULB BULBOUS BULBS BULGE
BULGED BULGES BULGIER BULGING BULGY BULIMIA BULIMIC BULK BULKED BULKIER BULKING BULKS BULKY BULL
BULLDOG BULLED BULLET BULLETS BULLIED BULLIES BULLING BULLION BULLISH BULLOCK BULLPEN BULLS BULLY
BULRUSH BULWARK BUM BUMBAG BUMBAGS BUMBLE BUMBLED BUMBLER BUMBLES BUMF BUMMED BUMMER BUMMERS BUMMEST
BUMMING BUMP BUMPED BUMPER BUMPERS BUMPH BUMPIER BUMPING BUMPKIN BUMPS BUMPY BUMS BUN BUNCH BUNCHED
BUNCHES BUNCHY BUNCO BUNCOED BUNCOS BUNDLE BUNDLED BUNDLES BUNG BUNGED BUNGEE BUNGEES BUNGING BUNGLE
BUNGLED BUNGLER BUNGLES BUNGS BUNION BUNIONS BUNK BUNKED BUNKER BUNKERS BUNKING BUNKS BUNKUM BUNNIES
BUNNY BUNS BUNT BUNTED BUNTING BUNTS BUOY BUOYANT BUOYED BUOYING BUOYS BUR BURBLE BURBLED BURBLES
BURBS BURDEN BURDENS BURDOCK BUREAU BUREAUS BURG BURGEON BURGER BURGERS BURGH BURGHER BURGHS BURGLAR
BURGLE BURGLED BURGLES BURGS BURIAL BURIALS BURIED BURIES BURKA BURKAS BURL BURLAP BURLED BURLIER
BURLS BURLY BURN BURNED BURNER BURNERS BURNING BURNISH BURNOUT BURNS BURNT BURP BURPED BURPING BURPS
BURQA BURQAS BURR BURRED BURRING BURRITO BURRO BURROS BURROW BURROWS BURRS BURS BURSA BURSAE BURSAR
BURSARS BURSARY BURST BURSTS BURY BURYING BUS BUSBIES BUSBOY BUSBOYS BUSBY BUSED BUSES BUSGIRL BUSH
BUSHED BUSHEL BUSHELS BUSHES BUSHIER BUSHING BUSHMAN BUSHMEN BUSHY BUSIED BUSIER BUSIES BUSIEST
BUSILY BUSING BUSK BUSKED BUSKER BUSKERS BUSKIN BUSKING BUSKINS BUSKS BUSLOAD BUSS BUST BUSTED
BUSTER BUSTERS BUSTIER BUSTING BUSTLE BUSTLED BUSTLES BUSTS BUSTY BUSY BUSYING BUT BUTANE BUTCH
BUTCHER BUTCHES BUTLER BUTLERS BUTS BUTT BUTTE BUTTED BUTTER BUTTERS BUTTERY BUTTES BUTTIES BUTTING
BUTTOCK BUTTON BUTTONS BUTTS BUTTY BUXOM BUY BUYBACK BUYER BUYERS BUYING BUYOUT BUYOUTS BUYS BUZZ
BUZZARD BUZZED BUZZER BUZZERS BUZZES BUZZING BY BYE BYES BYGONE BYGONES BYLAW BYLAWS BYLINE BYLINES
BYPASS BYPATH BYPATHS BYPLAY BYRE BYRES BYROAD BYROADS BYTE BYTES BYWAY BYWAYS BYWORD BYWORDS
CAB CABAL CABALS CABANA CABANAS CABARET CABBAGE CABBED CABBIES CABBING CABBY CABER CABERS CABIN
CABINET CABINS CABLE CABLED CABLES CABLING CABOOSE CABS CACAO CACAOS CACHE CACHED CACHES CACHET
CACHETS CACHING CACKLE CACKLED CACKLER CACKLES CACTI CACTUS CAD CADAVER CADDIE CADDIED CADDIES
CADDISH CADENCE CADENZA CADET CADETS CADGE CADGED CADGER CADGERS CADGES CADGING CADMIUM CADRE CADRES
CADS CADUCEI CAESURA CAFE CAFES CAFF CAFFS CAFTAN CAFTANS CAGE CAGED CAGES CAGEY CAGIER CAGIEST
CAGILY CAGING CAGOULE CAHOOT CAHOOTS CAIMAN CAIMANS CAIRN CAIRNS CAISSON CAITIFF CAJOLE CAJOLED
CAJOLER CAJOLES CAKE CAKED CAKES CAKING CAL CALCIFY CALCINE CALCITE CALCIUM CALCULI CALDERA CALF
CALIBER CALIBRE CALICO CALIPER CALIPH CALIPHS CALK CALKED CALKING CALKS CALL CALLA CALLAS CALLED
CALLER CALLERS CALLING CALLOUS CALLOW CALLS CALLUS CALM CALMED CALMER CALMEST CALMING CALMLY CALMS
CALORIC CALORIE CALUMET CALUMNY CALVE CALVED CALVES CALVING CALYPSO CALYX CALYXES CAM CAMBER CAMBERS
CAMBIAL CAMBIUM CAMBRIC CAME CAMEL CAMELS CAMEO CAMEOS CAMERA CAMERAS CAMP CAMPED CAMPER CAMPERS
CAMPHOR CAMPIER CAMPING CAMPS CAMPUS CAMPY CAMS CAN CANAL CANALS CANAPE CANAPES CANARD CANARDS
CANARY CANASTA CANCAN CANCANS CANCEL CANCELS CANCER CANCERS CANDID CANDIDA CANDIED CANDIES CANDLE
CANDLED CANDLER CANDLES CANDOR CANDOUR CANDY CANE CANED CANER CANERS CANES CANINE CANINES CANING
CANKER CANKERS CANNED CANNERY CANNIER CANNILY CANNING CANNON CANNONS CANNOT CANNY CANOE CANOED
CANOES CANOLA CANON CANONS CANOPY CANS CANST CANT CANTATA CANTED CANTEEN CANTER CANTERS CANTING
CANTO CANTON CANTONS CANTOR CANTORS CANTOS CANTS CANVAS CANVASS CANYON CANYONS CAP CAPABLE CAPABLY
CAPE CAPED CAPER CAPERED CAPERS CAPES CAPITAL CAPITOL CAPLET CAPLETS CAPO CAPON CAPONS CAPOS CAPPED
CAPPING CAPRICE CAPS CAPSIZE CAPSTAN CAPSULE CAPTAIN CAPTION CAPTIVE CAPTOR CAPTORS CAPTURE CAR
CARAFE CARAFES CARAMEL CARAT CARATS CARAVAN CARAVEL CARAWAY CARBIDE CARBINE CARBON CARBONS CARBOY
CARBOYS CARBS CARCASS CARD CARDED CARDER CARDERS CARDIAC CARDIE CARDIES CARDING CARDIO CARDS CARE
CARED CAREEN CAREENS CAREER CAREERS CAREFUL CARER CARERS CARES CARESS CARET CARETS CARFARE CARGO
CARGOES CARHOP CARHOPS CARIBOU CARIES CARING CARIOUS CARJACK CARLOAD CARMINE CARNAGE CARNAL CARNIES
CARNY CAROB CAROBS CAROL CAROLED CAROLER CAROLS CAROM CAROMED CAROMS CAROTID CAROUSE CARP CARPAL
CARPALS CARPED CARPEL CARPELS CARPER CARPERS CARPET CARPETS CARPI CARPING CARPOOL CARPORT CARPS
CARPUS CARREL CARRELS CARRIED CARRIER CARRIES CARRION CARROT CARROTS CARROTY CARRY CARS CARSICK CART
CARTAGE CARTED CARTEL CARTELS CARTER CARTERS CARTING CARTON CARTONS CARTOON CARTS CARVE CARVED
CARVER CARVERS CARVERY CARVES CARVING CASABA CASABAS CASCADE CASCARA CASE CASED CASEIN CASES CASH
CASHED CASHES CASHEW CASHEWS CASHIER CASHING CASING CASINGS CASINO CASINOS CASK CASKET CASKETS CASKS
CASSAVA CASSIA CASSIAS CASSOCK CAST CASTE CASTER CASTERS CASTES CASTING CASTLE CASTLED CASTLES
CASTOFF CASTOR CASTORS CASTS CASUAL CASUALS CASUIST CAT CATALOG CATALPA CATARRH CATBIRD CATBOAT
CATCALL CATCH CATCHER CATCHES CATCHY CATER CATERED CATERER CATERS CATFISH CATGUT CATHODE CATION
CATIONS CATKIN CATKINS CATLIKE CATNAP CATNAPS CATNIP CATS CATSUIT CATTAIL CATTED CATTERY CATTIER
CATTILY CATTING CATTLE CATTY CATWALK CAUCUS CAUDAL CAUGHT CAULK CAULKED CAULKER CAULKS CAUSAL CAUSE
CAUSED CAUSER CAUSERS CAUSES CAUSING CAUSTIC CAUTION CAVALRY CAVE CAVEAT CAVEATS CAVED CAVEMAN
CAVEMEN CAVER CAVERN CAVERNS CAVERS CAVES CAVIAR CAVIL CAVILED CAVILER CAVILS CAVING CAVITY CAVORT
CAVORTS CAW CAWED CAWING CAWS CAY CAYENNE CAYS CAYUSE CAYUSES CEASE CEASED CEASES CEASING CECA CECAL
CECUM CEDAR CEDARS CEDE CEDED CEDER CEDERS CEDES CEDILLA CEDING CEILIDH CEILING CELEB CELEBS CELERY
CELESTA CELL CELLAR CELLARS CELLED CELLIST CELLO CELLOS CELLS CEMENT CEMENTS CENSER CENSERS CENSOR
CENSORS CENSURE CENSUS CENT CENTAUR CENTAVO CENTER CENTERS CENTIME CENTRAL CENTRE CENTRES CENTS
CENTURY CERAMIC CEREAL CEREALS CEREBRA CERISE CERIUM CERMET CERT CERTAIN CERTIFY CERTS CERVIX CESIUM
CESSION CESSPIT CHAD CHADS CHAFE CHAFED CHAFES CHAFF CHAFFED CHAFFS CHAFING CHAGRIN CHAI CHAIN
CHAINED CHAINS CHAIR CHAIRED CHAIRS CHAISE CHAISES CHALET CHALETS CHALICE CHALK CHALKED CHALKS
CHALKY CHALLIS CHAMBER CHAMOIS CHAMP CHAMPED CHAMPS CHANCE CHANCED CHANCEL CHANCES CHANCRE CHANCY
CHANGE CHANGED CHANGER CHANGES CHANNEL CHANSON CHANT CHANTED CHANTER CHANTEY CHANTS CHAOS CHAOTIC
CHAP CHAPATI CHAPEAU CHAPEL CHAPELS CHAPLET CHAPPED CHAPPY CHAPS CHAPTER CHAR CHARADE CHARD CHARGE
CHARGED CHARGER CHARGES CHARIER CHARILY CHARIOT CHARITY CHARLIE CHARM CHARMED CHARMER CHARMS CHARRED
CHARS CHART CHARTED CHARTER CHARTS CHARY CHASE CHASED CHASER CHASERS CHASES CHASING CHASM CHASMS
CHASSIS CHASTE CHASTEN CHASTER CHAT CHATEAU CHATS CHATTED CHATTEL CHATTER CHATTY CHEAP CHEAPEN
CHEAPER CHEAPLY CHEAPO CHEAT CHEATED CHEATER CHEATS CHECK CHECKED CHECKER CHECKS CHECKUP CHEDDAR
CHEEK CHEEKED CHEEKS CHEEKY CHEEP CHEEPED CHEEPS CHEER CHEERED CHEERER CHEERIO CHEERS CHEERY CHEESE
CHEESED CHEESES CHEESY CHEETAH CHEF CHEFS CHEMISE CHEMIST CHEMO CHEQUE CHERISH CHEROOT CHERRY CHERT
CHERUB CHERUBS CHERVIL CHESS CHEST CHESTED CHESTS CHESTY CHEVIOT CHEVRON CHEW CHEWED CHEWER CHEWERS
CHEWIER CHEWING CHEWS CHEWY CHI CHIC CHICANE CHICER CHICEST CHICHI CHICHIS CHICK CHICKEN CHICKS
CHICLE CHICORY CHIDE CHIDED CHIDES CHIDING CHIEF CHIEFER CHIEFLY CHIEFS CHIFFON CHIGGER CHIGNON
CHILD CHILI CHILIES CHILL CHILLED CHILLER CHILLI
CHILLS CHILLY CHIME CHIMED CHIMER CHIMERA CHIMERS CHIMES
CHIMING CHIMNEY CHIMP CHIMPS CHIN CHINA CHINE CHINES CHINKED CHINNED CHINO CHINOS CHINS
CHINTZ CHINTZY CHINWAG CHIP CHIPPED CHIPPER CHIPPIE CHIPPY CHIPS CHIRP CHIRPED CHIRPS CHIRPY CHIRRUP
CHIS CHISEL CHISELS CHIT CHITIN CHITS CHIVE CHIVES CHIVIED CHIVIES CHIVY CHLORAL CHOC CHOCK CHOCKED
CHOCKS CHOCS CHOICE CHOICER CHOICES CHOIR CHOIRS CHOKE CHOKED CHOKER CHOKERS CHOKES CHOKING CHOLER
CHOLERA CHOMP CHOMPED CHOMPER CHOMPS CHOOSE CHOOSER CHOOSES CHOOSY CHOP CHOPPED CHOPPER CHOPPY CHOPS
CHORAL CHORALE CHORALS CHORD CHORDAL CHORDS CHORE CHOREA CHORES CHOROID CHORTLE CHORUS CHOSE CHOSEN
CHOW CHOWDER CHOWED CHOWING CHOWS CHRISM CHROME CHROMED CHROMES CHRONIC CHUB CHUBBY CHUBS CHUCK
CHUCKED CHUCKLE CHUCKS CHUFFED CHUG CHUGGED CHUGS CHUKKA CHUKKAS CHUM CHUMMED CHUMMY CHUMP CHUMPS
CHUMS CHUNDER CHUNK CHUNKED CHUNKS CHUNKY CHUNTER CHURCH CHURL CHURLS CHURN CHURNED CHURNER CHURNS
CHUTE CHUTES CHUTNEY CHYME CIAO CIAOS CICADA CICADAS CIDER CIDERS CIGAR CIGARS CILIA CILIUM CINCH
CINCHED CINCHES CINDER CINDERS CINE CINEMA CINEMAS CIPHER CIPHERS CIRCA CIRCLE CIRCLED CIRCLES
CIRCLET CIRCUIT CIRCUS CIRQUE CIRQUES CIRRI CIRRUS CISTERN CITADEL CITE CITED CITES CITIES CITING
CITIZEN CITRIC CITRON CITRONS CITRUS CITY CIVET CIVETS CIVIC CIVICS CIVIL CIVILLY CIVVIES CLACK
CLACKED CLACKS CLAD CLAIM CLAIMED CLAIMER CLAIMS CLAM CLAMBER CLAMMED CLAMMY CLAMOR CLAMORS CLAMOUR
CLAMP CLAMPED CLAMPS CLAMS CLAN CLANG CLANGED CLANGER CLANGOR CLANGS CLANK CLANKED CLANKS CLANS CLAP
CLAPPED CLAPPER CLAPS CLAQUE CLAQUES CLARET CLARETS CLARIFY CLARION CLARITY CLASH CLASHED CLASHES
CLASP CLASPED CLASPS CLASS CLASSED CLASSES CLASSIC CLASSY CLATTER CLAUSAL CLAUSE CLAUSES CLAVIER
CLAW CLAWED CLAWING CLAWS CLAY CLAYEY CLAYIER CLEAN CLEANED CLEANER CLEANLY CLEANS CLEANSE CLEANUP
CLEAR CLEARED CLEARER CLEARLY CLEARS CLEAT CLEATS CLEAVE CLEAVED CLEAVER CLEAVES CLEF CLEFS CLEFT
CLEFTS CLEMENT CLENCH CLERGY CLERIC CLERICS CLERK CLERKED CLERKS CLEVER CLEVIS CLEW CLEWED CLEWING
CLEWS CLICHE CLICHED CLICHES CLICK CLICKED CLICKER CLICKS CLIENT CLIENTS CLIFF CLIFFS CLIMATE CLIMAX
CLIMB CLIMBED CLIMBER CLIMBS CLIME CLIMES CLINCH CLING CLINGER CLINGS CLINGY CLINIC CLINICS CLINK
CLINKED CLINKER CLINKS CLIP CLIPPED CLIPPER CLIPS CLIQUE CLIQUES CLIQUEY CLOACA CLOACAE CLOAK
CLOAKED CLOAKS CLOBBER CLOCHE CLOCHES CLOCK CLOCKED CLOCKS CLOD CLODS CLOG CLOGGED CLOGS CLOMP
CLOMPED CLOMPS CLONAL CLONE CLONED CLONES CLONING CLONK CLONKED CLONKS CLOP CLOPPED CLOPS CLOSE
CLOSED CLOSELY CLOSER CLOSES CLOSEST CLOSET CLOSETS CLOSEUP CLOSING CLOSURE CLOT CLOTH CLOTHE
CLOTHED CLOTHES CLOTHS CLOTS CLOTTED CLOTURE CLOUD CLOUDED CLOUDS CLOUDY CLOUT CLOUTED CLOUTS CLOVE
CLOVEN CLOVER CLOVERS CLOVES CLOWN CLOWNED CLOWNS CLOY CLOYED CLOYING CLOYS CLUB CLUBBED CLUBBER
CLUBS CLUCK CLUCKED CLUCKS CLUE CLUED CLUES CLUING CLUMP CLUMPED CLUMPS CLUMPY CLUMSY CLUNG CLUNK
CLUNKED CLUNKER CLUNKS CLUNKY CLUSTER CLUTCH CLUTTER COACH COACHED COACHES COAL COALED COALING COALS
COARSE COARSEN COARSER COAST COASTAL COASTED COASTER COASTS COAT COATED COATING COATS COAX COAXED
COAXER COAXERS COAXES COAXIAL COAXING COB COBALT COBBER COBBERS COBBLE COBBLED COBBLER COBBLES
COBNUT COBNUTS COBRA COBRAS COBS COBWEB COBWEBS COCA COCAINE COCCI COCCIS COCCUS COCCYX COCHLEA
COCKADE COCKED COCKIER COCKILY COCKING COCKLE COCKLES COCKNEY COCKPIT COCKY COCO COCOA COCOAS
COCONUT COCOON COCOONS COCOS COD CODA CODAS CODDED CODDING CODDLE CODDLED CODDLES CODE CODED CODEINE
CODER CODERS CODES CODEX CODFISH CODGER CODGERS CODICES CODICIL CODIFY CODING CODS COED COEDS
COEQUAL COERCE COERCED COERCER COERCES COEVAL COEVALS COEXIST COFFEE COFFEES COFFER COFFERS COFFIN
COFFINS COG COGENCY COGENT COGNAC COGNACS COGNATE COGS COHABIT COHEIR COHEIRS COHERE COHERED COHERES
COHO COHORT COHORTS COHOS COIF COIFFED COIFS COIL COILED COILING COILS COIN COINAGE COINED COINER
COINERS COINING COINS COIR COITAL COITUS COKE COKED COKES COKING COL COLA COLAS COLD COLDER COLDEST
COLDLY COLDS COLEUS COLEY COLEYS COLIC COLICKY COLITIS COLL COLLAGE COLLAR COLLARD COLLARS COLLATE
COLLECT COLLEEN COLLEGE COLLIDE COLLIE COLLIER COLLIES COLLOID COLLOQ COLLUDE COLOGNE COLON COLONEL
COLONES COLONS COLONY COLOR COLORED COLORS COLOSSI COLOUR COLOURS COLS COLT COLTISH COLTS COLUMN
COLUMNS COMA COMAKER COMAS COMB COMBAT COMBATS COMBED COMBER COMBERS COMBINE COMBING COMBO COMBOS
COMBS COME COMEDIC COMEDY COMELY COMER COMERS COMES COMET COMETS COMFIER COMFIT COMFITS COMFORT
COMFY COMIC COMICAL COMICS COMING COMINGS COMITY COMMA COMMAND COMMAS COMMEND COMMENT COMMIE COMMIES
COMMIT COMMITS COMMODE COMMON COMMONS COMMUNE COMMUTE COMP COMPACT COMPANY COMPARE COMPASS COMPED
COMPEER COMPEL COMPELS COMPERE COMPETE COMPILE COMPING COMPLEX COMPLY COMPORT COMPOS COMPOSE COMPOST
COMPOTE COMPS COMPUTE COMRADE CON CONCAVE CONCEAL CONCEDE CONCEIT CONCEPT CONCERN CONCERT CONCH
CONCHIE CONCHS CONCISE CONCOCT CONCORD CONCUR CONCURS CONCUSS CONDEMN CONDIGN CONDO CONDOLE CONDOM
CONDOMS CONDONE CONDOR CONDORS CONDOS CONDUCE CONDUCT CONDUIT CONE CONED CONES CONEYS CONFAB CONFABS
CONFER CONFERS CONFESS CONFIDE CONFINE CONFIRM CONFORM CONFUSE CONFUTE CONGA CONGAED CONGAS CONGEAL
CONGER CONGERS CONGEST CONIC CONICAL CONICS CONIFER CONING CONJOIN CONJURE CONK CONKED CONKER
CONKERS CONKING CONKS CONMAN CONNECT CONNED CONNING CONNIVE CONNOTE CONQUER CONS CONSED CONSENT
CONSES CONSIGN CONSING CONSIST CONSOLE CONSORT CONSUL CONSULS CONSULT CONSUME CONTACT CONTAIN
CONTEMN CONTEND CONTENT CONTEST CONTEXT CONTORT CONTOUR CONTROL CONTUSE CONVENE CONVENT CONVERT
CONVEX CONVEY CONVEYS CONVICT CONVOKE CONVOY CONVOYS CONY COO COOED COOING COOK COOKED COOKER
COOKERS COOKERY COOKIE COOKIES COOKING COOKOUT COOKS COOL COOLANT COOLED COOLER COOLERS COOLEST
COOLING COOLLY COOLS COOP COOPED COOPER COOPERS COOPING COOPS COOS COOT COOTIE COOTIES COOTS COP
COPAY COPE COPED COPES COPIED COPIER COPIERS COPIES COPILOT COPING COPINGS COPIOUS COPPED COPPER
COPPERS COPPERY COPPICE COPPING COPRA COPS COPSE COPSES COPTER COPTERS COPULA COPULAS COPY COPYCAT
COPYING COPYIST CORACLE CORAL CORALS CORBEL CORBELS CORD CORDAGE CORDED CORDIAL CORDING CORDITE
CORDON CORDONS CORDS CORE CORED CORER CORERS CORES CORGI CORGIS CORING CORK CORKAGE CORKED CORKER
CORKERS CORKING CORKS CORM CORMS CORN CORNCOB CORNEA CORNEAL CORNEAS CORNED CORNER CORNERS CORNET
CORNETS CORNICE CORNIER CORNILY CORNING CORNROW CORNS CORNY COROLLA CORONA CORONAL CORONAS CORONER
CORONET CORPORA CORPS CORPSE CORPSES CORPUS CORRAL CORRALS CORRECT CORRIE CORRIES CORRODE CORRUPT
CORSAGE CORSAIR CORSET CORSETS CORTEGE CORTEX COS COSH COSHED COSHES COSHING COSIGN COSIGNS COSINE
COSINES COSMIC COSMOS COSPLAY COSSET COSSETS COST COSTAR COSTARS COSTED COSTING COSTLY COSTS COSTUME
COSY COT COTE COTERIE COTES COTS COTTAGE COTTAR COTTARS COTTER COTTERS COTTON COTTONS COTTONY COUCH
COUCHED COUCHES COUGAR COUGARS COUGH COUGHED COUGHS COULD COULEE COULEES COULIS COULOMB
COUNCIL COUNSEL COUNT COUNTED COUNTER COUNTRY COUNTS COUNTY COUP COUPE COUPES COUPLE COUPLED COUPLES
COUPLET COUPON COUPONS COUPS COURAGE COURIER COURSE COURSED COURSER COURSES COURT COURTED COURTLY
COURTS COUSIN COUSINS COUTURE COVE COVEN COVENS COVER COVERED COVERS COVERT COVERTS COVES COVET
COVETED COVETS COVEY COVEYS COW COWARD COWARDS COWBELL COWBIRD COWBOY COWBOYS COWED COWER COWERED
COWERS COWGIRL COWHAND COWHERD COWHIDE COWING COWL COWLICK COWLING COWLS COWMAN COWMEN COWPAT
COWPATS COWPOKE COWPOX COWRIE COWRIES COWS COWSHED COWSLIP COX COXCOMB COXED COXES COXING COY COYER
COYEST COYLY COYNESS COYOTE COYOTES COYPU COYPUS COZEN COZENED COZENS COZIER COZIES COZIEST COZILY
COZY CRAB CRABBED CRABBER CRABBY CRABS CRACK CRACKED CRACKER CRACKLE CRACKLY CRACKS CRACKUP CRADLE
CRADLED CRADLES CRAFT CRAFTED CRAFTS CRAFTY CRAG CRAGGY CRAGS CRAM CRAMMED CRAMMER CRAMP CRAMPED
CRAMPON CRAMPS CRAMS CRANE CRANED CRANES CRANIAL CRANING CRANIUM CRANK CRANKED CRANKS CRANKY CRANNY
CRAPE CRAPES CRAPPIE CRAPS CRASH CRASHED CRASHES CRASS CRASSER CRASSLY
CRATE CRATED CRATER CRATERS CRATES CRATING CRAVAT CRAVATS CRAVE CRAVED CRAVEN CRAVENS CRAVES CRAVING
CRAW CRAWDAD CRAWL CRAWLED CRAWLER CRAWLS CRAWLY CRAWS CRAY CRAYOLA CRAYON CRAYONS CRAYS CRAZE
CRAZED CRAZES CRAZIER CRAZIES CRAZILY CRAZING CRAZY CREAK CREAKED CREAKS CREAKY CREAM CREAMED
CREAMER CREAMS CREAMY CREASE CREASED CREASES CREATE CREATED CREATES CREATOR CRECHE CRECHES CRED
CREDIT CREDITS CREDO CREDOS CREED CREEDS CREEK CREEKS CREEL CREELS CREEP CREEPER CREEPS CREEPY
CREMATE CREME CREMES CREOLE CREOLES CREPE CREPES CREPT CRESS CREST CRESTED CRESTS CRETIN CRETINS
CREVICE CREW CREWED CREWEL CREWING CREWMAN CREWMEN CREWS CRIB CRIBBED CRIBBER CRIBS CRICK CRICKED
CRICKET CRICKS CRIED CRIER CRIERS CRIES CRIKEY CRIME CRIMES CRIMP CRIMPED CRIMPS CRIMSON CRINGE
CRINGED CRINGES CRINKLE CRINKLY CRIPES CRIPPLE CRISES CRISIS CRISP CRISPED CRISPER CRISPLY CRISPS
CRISPY CRITIC CRITICS CRITTER CROAK CROAKED CROAKS CROAKY CROCHET CROCK CROCKED CROCKS CROCUS CROFT
CROFTER CROFTS CRONE CRONES CRONIES CRONY CROOK CROOKED CROOKS CROON CROONED CROONER CROONS CROP
CROPPED CROPPER CROPS CROQUET CROSIER CROSS CROSSED CROSSER CROSSES CROSSLY CROTCH CROUCH CROUP
CROUPY CROUTON CROW CROWBAR CROWD CROWDED CROWDS CROWED CROWING CROWN CROWNED CROWNS CROWS CRUCIAL
CRUCIFY CRUD CRUDDY CRUDE CRUDELY CRUDER CRUDEST CRUDITY CRUEL CRUELER CRUELLY CRUELTY CRUET CRUETS
CRUFT CRUFTED CRUFTS CRUFTY CRUISE CRUISED CRUISER CRUISES CRULLER CRUMB CRUMBED CRUMBLE CRUMBLY
CRUMBS CRUMBY CRUMMY CRUMPET CRUMPLE CRUNCH CRUNCHY CRUPPER CRUSADE CRUSE CRUSES CRUSH CRUSHED
CRUSHER CRUSHES CRUST CRUSTAL CRUSTED CRUSTS CRUSTY CRUTCH CRUX CRUXES CRY CRYBABY CRYING CRYINGS
CRYPT CRYPTIC CRYPTS CRYSTAL CUB CUBE CUBED CUBER CUBERS CUBES CUBIC CUBICAL CUBICLE CUBING CUBISM
CUBIST CUBISTS CUBIT CUBITS CUBOID CUBOIDS CUBS CUCKOLD CUCKOO CUCKOOS CUD CUDDLE CUDDLED CUDDLES
CUDDLY CUDGEL CUDGELS CUDS CUE CUED CUES CUFF CUFFED CUFFING CUFFS CUING CUISINE CULL CULLED CULLING
CULLS CULOTTE CULPRIT CULT CULTISM CULTIST CULTS CULTURE CULVERT CUMBER CUMBERS CUMIN CUMULI CUMULUS
CUNNING CUP CUPCAKE CUPFUL CUPFULS CUPID CUPIDS CUPOLA CUPOLAS CUPPA CUPPAS CUPPED CUPPING CUPRIC
CUPS CUR CURABLE CURACAO CURACY CURARE CURATE CURATED CURATES CURATOR CURB CURBED CURBING CURBS CURD
CURDLE CURDLED CURDLES CURDS CURE CURED CURER CURERS CURES CURFEW CURFEWS CURIA CURIAE CURIE CURIES
CURING CURIO CURIOS CURIOUS CURIUM CURL CURLED CURLER CURLERS CURLEW CURLEWS CURLIER CURLING CURLS
CURLY CURRANT CURRENT CURRIED CURRIES CURRY CURS CURSE CURSED CURSES CURSING CURSIVE CURSOR CURSORS
CURSORY CURT CURTAIL CURTAIN CURTER CURTEST CURTLY CURTSY CURVE CURVED CURVES CURVIER CURVING CURVY
CUSHIER CUSHION CUSHY CUSP CUSPID CUSPIDS CUSPS CUSS CUSSED CUSSES CUSSING CUSTARD CUSTODY CUSTOM
CUSTOMS CUT CUTAWAY CUTBACK CUTE CUTELY CUTER CUTEST CUTESY CUTEY CUTEYS CUTICLE CUTIE CUTIES
CUTLASS CUTLER CUTLERS CUTLERY CUTLET CUTLETS CUTOFF CUTOFFS CUTOUT CUTOUTS CUTS CUTTER CUTTERS
CUTTING CUTUP CUTUPS CUTWORM CYAN CYANIDE CYBORG CYBORGS CYCLE CYCLED CYCLES CYCLIC CYCLING CYCLIST
CYCLONE CYCLOPS CYGNET CYGNETS CYMBAL CYMBALS CYNIC CYNICAL CYNICS CYPRESS CYST CYSTIC CYSTS CZAR
CZARINA CZARISM CZARIST CZARS
DAB DABBED DABBER DABBERS DABBING DABBLE DABBLED DABBLER DABBLES DABS DACE DACES DACHA DACHAS DACTYL
DACTYLS DAD DADAISM DADAIST DADDIES DADDY DADO DADOES DADS DAEMON DAEMONS DAFFIER DAFFY DAFT DAFTER
DAFTEST DAFTLY DAG DAGGER DAGGERS DAGS DAHLIA DAHLIAS DAILIES DAILY DAINTY DAIRIES DAIRY DAIS DAISES
DAISIES DAISY DALE DALES DALLIED DALLIER DALLIES DALLY DAM DAMAGE DAMAGED DAMAGES DAMASK DAMASKS
DAME DAMES DAMMED DAMMING DAMMIT DAMN DAMNED DAMNING DAMNS DAMP DAMPED DAMPEN DAMPENS DAMPER DAMPERS
DAMPEST DAMPING DAMPLY DAMPS DAMS DAMSEL DAMSELS DAMSON DAMSONS DANCE DANCED DANCER DANCERS DANCES
DANCING DANDER DANDIER DANDIES DANDIFY DANDLE DANDLED DANDLES DANDY DANG DANGED DANGER DANGERS
DANGING DANGLE DANGLED DANGLER DANGLES DANGS DANISH DANK DANKER DANKEST DANKLY DAPPER DAPPLE DAPPLED
DAPPLES DARE DARED DARER DARERS DARES DARESAY DARING DARK DARKEN DARKENS DARKER DARKEST DARKLY
DARLING DARN DARNED DARNER DARNERS DARNING DARNS DART DARTED DARTER DARTERS DARTING DARTS DASH
DASHED DASHER DASHERS DASHES DASHIKI DASHING DASTARD DATA DATE DATED DATER DATERS DATES DATING
DATIVE DATIVES DATUM DAUB DAUBED DAUBER DAUBERS DAUBING DAUBS DAUNT DAUNTED DAUNTS DAUPHIN DAVIT
DAVITS DAWDLE DAWDLED DAWDLER DAWDLES DAWN DAWNED DAWNING DAWNS DAY DAYBED DAYBEDS DAYCARE DAYLONG
DAYS DAYTIME DAZE DAZED DAZEDLY DAZES DAZING DAZZLE DAZZLED DAZZLER DAZZLES DDING DEACON DEACONS
DEAD DEADEN DEADENS DEADER DEADEST DEADLY DEADPAN DEAF DEAFEN DEAFENS DEAFER DEAFEST DEAL DEALER
DEALERS DEALING DEALS DEALT DEAN DEANERY DEANS DEAR DEARER DEAREST DEARIES DEARLY DEARS DEARTH
DEARTHS DEARY DEATH DEATHLY DEATHS DEAVES DEB DEBACLE DEBAR DEBARK DEBARKS DEBARS DEBASE DEBASED
DEBASES DEBATE DEBATED DEBATER DEBATES DEBAUCH DEBIT DEBITED DEBITS DEBOUCH DEBRIEF DEBRIS DEBS DEBT
DEBTOR DEBTORS DEBTS DEBUG DEBUGS DEBUNK DEBUNKS DEBUT DEBUTED DEBUTS DECADE DECADES DECAF DECAFF
DECAFFS DECAFS DECAGON DECAL DECALS DECAMP DECAMPS DECANT DECANTS DECAY DECAYED DECAYS DECEASE
DECEIT DECEITS DECEIVE DECENCY DECENT DECIBEL DECIDE DECIDED DECIDER DECIDES DECIMAL DECK DECKED
DECKING DECKLE DECKLES DECKS DECLAIM DECLARE DECLAW DECLAWS DECLINE DECODE DECODED DECODER DECODES
DECOR DECORS DECORUM DECOY DECOYED DECOYS DECREE DECREED DECREES DECRIED DECRIES DECRY DEDUCE
DEDUCED DEDUCES DEDUCT DEDUCTS DEED DEEDED DEEDING DEEDS DEEJAY DEEJAYS DEEM DEEMED DEEMING DEEMS
DEEP DEEPEN DEEPENS DEEPER DEEPEST DEEPLY DEEPS DEER DEF DEFACE DEFACED DEFACER DEFACES DEFAME
DEFAMED DEFAMER DEFAMES DEFAULT DEFEAT DEFEATS DEFECT DEFECTS DEFENCE DEFEND DEFENDS DEFENSE DEFER
DEFERS DEFFER DEFFEST DEFIANT DEFICIT DEFIED DEFIES DEFILE DEFILED DEFILER DEFILES DEFINE DEFINED
DEFINER DEFINES DEFLATE DEFLECT DEFOG DEFOGS DEFORM DEFORMS DEFRAUD DEFRAY DEFRAYS DEFROCK DEFROST
DEFT DEFTER DEFTEST DEFTLY DEFUNCT DEFUSE DEFUSED DEFUSES DEFY DEFYING DEGAS DEGASES DEGRADE DEGREE
DEGREES DEICE DEICED DEICER DEICERS DEICES DEICING DEIFIED DEIFIES DEIFY DEIGN DEIGNED DEIGNS DEISM
DEIST DEISTIC DEISTS DEITIES DEITY DEJECT DEJECTS DELAY DELAYED DELAYER DELAYS DELETE DELETED
DELETES DELFT DELI DELIGHT DELIMIT DELINT DELIS DELIVER DELL DELLS DELOUSE DELTA DELTAS DELUDE
DELUDED DELUDES DELUGE DELUGED DELUGES DELUXE DELVE DELVED DELVER DELVERS DELVES DELVING DEMAND
DEMANDS DEMEAN DEMEANS DEMERIT DEMESNE DEMIGOD DEMISE DEMISED DEMISES DEMIST DEMISTS DEMO DEMOB
DEMOBS DEMODE DEMOED DEMOING DEMON DEMONIC DEMONS DEMOS DEMOTE DEMOTED DEMOTES DEMOTIC DEMOUNT DEMUR
DEMURE DEMURER DEMURS DEN DENGUE DENIAL DENIALS DENIED DENIER DENIERS DENIES DENIM DENIMS DENIZEN
DENOTE DENOTED DENOTES DENS DENSE DENSELY DENSER DENSEST DENSITY DENT DENTAL DENTED DENTIN DENTING
DENTIST DENTS DENTURE DENUDE DENUDED DENUDES DENY DENYING DEPART DEPARTS DEPEND DEPENDS DEPICT
DEPICTS DEPLANE DEPLETE DEPLORE DEPLOY DEPLOYS DEPORT DEPORTS DEPOSE DEPOSED DEPOSES DEPOSIT DEPOT
DEPOTS DEPRAVE DEPRESS DEPRIVE DEPTH DEPTHS DEPUTE DEPUTED DEPUTES DEPUTY DERAIL DERAILS DERANGE
DERBIES DERBY DERIDE DERIDED DERIDES DERIVE DERIVED DERIVES DERMAL DERMIS DERRICK DERV DERVISH
DESALT DESALTS DESCALE DESCANT DESCEND DESCENT DESCRY DESERT DESERTS DESERVE DESIGN DESIGNS DESIRE
DESIRED DESIRES DESIST DESISTS DESK DESKILL DESKS DESKTOP DESPAIR DESPISE DESPITE DESPOIL DESPOT
DESPOTS DESSERT DESTINE DESTINY DESTROY DETACH DETAIL DETAILS DETAIN DETAINS DETECT DETECTS DETENTE
DETER DETERS DETEST DETESTS DETOUR DETOURS DETOX DETOXED DETOXES DETRACT DEUCE DEUCES DEVALUE
DEVELOP DEVIANT DEVIATE DEVICE DEVICES DEVIL DEVILED DEVILRY DEVILS DEVIOUS DEVISE DEVISED DEVISES
DEVOID DEVOLVE DEVOTE DEVOTED DEVOTEE DEVOTES DEVOUR DEVOURS DEVOUT DEW DEWCLAW DEWDROP DEWIER
DEWIEST DEWLAP DEWLAPS DEWY DHARMA DHOTI DHOTIS DHOW DHOWS DIADEM DIADEMS DIAGRAM DIAL DIALECT
DIALED DIALING DIALOG DIALS DIAMOND DIAPER DIAPERS DIARIES DIARIST DIARY DIATOM DIATOMS DIBBLE
DIBBLED DIBBLES DIBS DICE DICED DICES DICEY DICIER DICIEST DICING DICKENS DICKER DICKERS DICKEY
DICKEYS DICTA DICTATE DICTION DICTUM DID DIDDLE DIDDLED DIDDLER DIDDLES DIDDLY DIDDUMS DIDO
DIDOES DIDST DIE DIED DIES DIESEL DIESELS DIET DIETARY DIETED DIETER DIETERS DIETING DIETS DIFF
DIFFED DIFFER DIFFERS DIFFING DIFFS DIFFUSE DIG DIGEST DIGESTS DIGGER DIGGERS DIGGING DIGICAM DIGIT
DIGITAL DIGITS DIGNIFY DIGNITY DIGRAPH DIGRESS DIGS DIKE DIKED DIKES DIKING DIKTAT DIKTATS DILATE
DILATED DILATES DILATOR DILEMMA DILL DILLIES DILLS DILLY DILUTE DILUTED DILUTES DIM DIME DIMER DIMES
DIMITY DIMLY DIMMED DIMMER DIMMERS DIMMEST DIMMING DIMNESS DIMPLE DIMPLED DIMPLES DIMPLY DIMS DIMWIT
DIMWITS DIN DINAR DINARS DINE DINED DINER DINERS DINES DINETTE DING DINGBAT DINGED DINGHY DINGIER
DINGILY DINGING DINGLE DINGLES DINGO DINGOES DINGS DINGUS DINGY DINING DINK DINKER DINKIER DINKIES
DINKY DINNED DINNER DINNERS DINNING DINS DINT DIOCESE DIODE DIODES DIORAMA DIOXIDE DIOXIN DIOXINS
DIP DIPLOID DIPLOMA DIPOLE DIPOLES DIPPED DIPPER DIPPERS DIPPIER DIPPING DIPPY DIPS DIPSO DIPSOS
DIPTYCH DIRE DIRECT DIRECTS DIREFUL DIRELY DIRER DIREST DIRGE DIRGES DIRK DIRKS DIRNDL DIRNDLS DIRT
DIRTIED DIRTIER DIRTIES DIRTILY DIRTY DIS DISABLE DISARM DISARMS DISAVOW DISBAND DISBAR DISBARS DISC
DISCARD DISCERN DISCO DISCOED DISCORD DISCOS DISCS DISCUS DISCUSS DISDAIN DISEASE DISGUST DISH
DISHED DISHES DISHING DISHPAN DISHRAG DISHY DISK DISKS DISLIKE DISMAL DISMAY DISMAYS DISMISS DISOBEY
DISOWN DISOWNS DISPEL DISPELS DISPLAY DISPORT DISPOSE DISPUTE DISROBE DISRUPT DISSECT DISSED DISSENT
DISSING DISTAFF DISTAL DISTANT DISTEND DISTILL DISTORT DISTURB DISUSE DISUSED DISUSES DITCH DITCHED
DITCHES DITHER DITHERS DITSY DITTIES DITTO DITTOED DITTOS DITTY DITZ DITZES DIURNAL DIVA DIVAN
DIVANS DIVAS DIVE DIVED DIVER DIVERGE DIVERS DIVERSE DIVERT DIVERTS DIVES DIVEST DIVESTS DIVIDE
DIVIDED DIVIDER DIVIDES DIVINE DIVINED DIVINER DIVINES DIVING DIVISOR DIVORCE DIVOT DIVOTS DIVULGE
DIVVIED DIVVIES DIVVY DIZZIED DIZZIER DIZZIES DIZZILY DIZZY DO DOABLE DOBBED DOBBIN DOBBING DOBBINS
DOBRO DOBS DOC DOCENT DOCENTS DOCILE DOCK DOCKED DOCKER DOCKERS DOCKET DOCKETS DOCKING DOCKS DOCS
DOCTOR DOCTORS DODDER DODDERS DODDERY DODDLE DODGE DODGED DODGEM DODGEMS DODGER DODGERS DODGES
DODGIER DODGING DODGY DODO DODOS DOE DOER DOERS DOES DOESKIN DOFF DOFFED DOFFING DOFFS DOG DOGCART
DOGE DOGES DOGFISH DOGGED DOGGIER DOGGIES DOGGING DOGGONE DOGGY DOGIE DOGIES DOGLEG DOGLEGS DOGMA
DOGMAS DOGS DOGSLED DOGTROT DOGWOOD DOILIES DOILY DOING DOINGS DOLE DOLED DOLEFUL DOLES DOLING DOLL
DOLLAR DOLLARS DOLLED DOLLIES DOLLING DOLLOP DOLLOPS DOLLS DOLLY DOLMEN DOLMENS DOLOR DOLOUR DOLPHIN
DOLT DOLTISH DOLTS DOMAIN DOMAINS DOME DOMED DOMES DOMING DOMINO DON DONA DONAS DONATE DONATED
DONATES DONE DONG DONGED DONGING DONGLE DONGLES DONGS DONKEY DONKEYS DONNED DONNING DONNISH DONOR
DONORS DONS DONUT DONUTS DOODAD DOODADS DOODAH DOODAHS DOODLE DOODLED DOODLER DOODLES DOOM DOOMED
DOOMING DOOMS DOOR DOORMAN DOORMAT DOORMEN DOORS DOORWAY DOPA DOPE DOPED DOPER DOPERS DOPES DOPEY
DOPIER DOPIEST DOPING DORIES DORK DORKIER DORKS DORKY DORM DORMANT DORMER DORMERS DORMICE DORMS
DORSAL DORY DOS DOSAGE DOSAGES DOSE DOSED DOSES DOSH DOSING DOSS DOSSED DOSSER DOSSERS DOSSES
DOSSIER DOSSING DOST DOT DOTAGE DOTARD DOTARDS DOTCOM DOTCOMS DOTE DOTED DOTER DOTERS DOTES DOTH
DOTING DOTS DOTTED DOTTIER DOTTING DOTTY DOUBLE DOUBLED DOUBLES DOUBLET DOUBLY DOUBT DOUBTED DOUBTER
DOUBTS DOUCHE DOUCHED DOUCHES DOUGH DOUGHTY DOUGHY DOUR DOURER DOUREST DOURLY DOUSE DOUSED DOUSES
DOUSING DOVE DOVECOT DOVES DOVISH DOWAGER DOWDIER DOWDIES DOWDILY DOWDY DOWEL DOWELED DOWELS DOWER
DOWERED DOWERS DOWN DOWNED DOWNER DOWNERS DOWNIER DOWNING DOWNS DOWNY DOWRIES DOWRY DOWSE DOWSED
DOWSER DOWSERS DOWSES DOWSING DOYEN DOYENNE DOYENS DOZE DOZED DOZEN DOZENS DOZENTH DOZES DOZIER
DOZIEST DOZILY DOZING DOZY DRAB DRABBER DRABLY DRABS DRACHMA DRAFT DRAFTED DRAFTEE DRAFTER DRAFTS
DRAFTY DRAG DRAGGED DRAGGY DRAGNET DRAGON DRAGONS DRAGOON DRAGS DRAIN DRAINED DRAINER DRAINS DRAKE
DRAKES DRAM DRAMA DRAMAS DRAMS DRANK DRAPE DRAPED DRAPER DRAPERS DRAPERY DRAPES DRAPING DRASTIC DRAT
DRATTED DRAUGHT DRAW DRAWER DRAWERS DRAWING DRAWL DRAWLED
DRAWLS DRAWN DRAWS DRAY DRAYS DREAD DREADED DREADS
DREAM DREAMED DREAMER DREAMS DREAMT DREAMY DREAR
DREARY DREDGE DREDGED DREDGER DREDGES DREGS DRENCH DRESS
DRESSED DRESSER DRESSES DRESSY DREW DRIBBLE DRIBLET DRIED DRIER DRIERS DRIES DRIEST DRIFT DRIFTED
DRIFTER DRIFTS DRILL DRILLED DRILLER DRILLS DRINK DRINKER DRINKS DRIP DRIPPED DRIPPY DRIPS DRIVE
DRIVEL DRIVELS DRIVEN DRIVER DRIVERS DRIVES DRIVING DRIZZLE DRIZZLY DROGUE DROGUES DROID DROIDS
DROLL DROLLER DROLLY DRONE DRONED DRONES DRONING DROOL DROOLED DROOLS DROOP DROOPED DROOPS DROOPY
DROP DROPLET DROPOUT DROPPED DROPPER DROPS DROPSY DROSS DROUGHT DROVE DROVER DROVERS DROVES DROWN
DROWNED DROWNS DROWSE DROWSED DROWSES DROWSY DRUB DRUBBED DRUBBER DRUBS DRUDGE DRUDGED DRUDGES DRUG
DRUGGED DRUGGIE DRUGGY DRUGS DRUID DRUIDS DRUM DRUMLIN DRUMMED DRUMMER DRUMS DRUNK DRUNKEN DRUNKER
DRUNKS DRUPE DRUPES DRY DRYAD DRYADS DRYER DRYERS DRYING DRYLY DRYNESS DRYS DRYWALL DUAL DUALISM
DUALITY DUB DUBBED DUBBER DUBBERS DUBBIN DUBBING DUBIETY DUBIOUS DUBS DUCAL DUCAT DUCATS DUCHESS
DUCHIES DUCHY DUCK DUCKED DUCKIER DUCKIES DUCKING DUCKS DUCKY DUCT DUCTILE DUCTING DUCTS DUD DUDE
DUDED DUDES DUDGEON DUDING DUDS DUE DUEL DUELED DUELER DUELERS DUELING DUELIST DUELS DUENNA DUENNAS
DUES DUET DUETS DUFF DUFFED DUFFER DUFFERS DUFFING DUFFS DUG DUGOUT DUGOUTS DUH DUKE DUKEDOM DUKES
DULCET DULL DULLARD DULLED DULLER DULLEST DULLING DULLS DULLY DULY DUMB DUMBER DUMBEST DUMBLY DUMBO
DUMBOS DUMDUM DUMDUMS DUMMIES DUMMY DUMP DUMPED DUMPER DUMPERS DUMPIER DUMPING DUMPS DUMPY DUN DUNCE
DUNCES DUNE DUNES DUNG DUNGED DUNGEON DUNGING DUNGS DUNK DUNKED DUNKING DUNKS DUNNED DUNNER DUNNEST
DUNNING DUNNO DUNS DUO DUODENA DUOPOLY DUOS DUPE DUPED DUPER DUPERS DUPES DUPING DUPLE DUPLEX
DURABLE DURABLY DURANCE DURESS DURING DURST DURUM DUSK DUSKIER DUSKY DUST DUSTBIN DUSTED DUSTER
DUSTERS DUSTIER DUSTING DUSTMAN DUSTMEN DUSTPAN DUSTS DUSTY DUTCH DUTEOUS DUTIES DUTIFUL DUTY DUVET
DUVETS DWARF DWARFED DWARFS DWEEB DWEEBS DWELL DWELLER DWELLS DWELT DWINDLE DYADIC DYBBUK DYBBUKS
DYE DYED DYEING DYER DYERS DYES DYING DYNAMIC DYNAMO DYNAMOS DYNASTY
EACH EAGER EAGERER EAGERLY EAGLE EAGLES EAGLET EAGLETS EAR EARACHE EARBUD EARBUDS EARDRUM EARED
EARFUL EARFULS EARL EARLDOM EARLIER EARLOBE EARLS EARLY EARMARK EARMUFF EARN EARNED EARNER EARNERS
EARNEST EARNING EARNS EARPLUG EARRING EARS EARSHOT EARTH EARTHED EARTHEN EARTHLY EARTHS EARTHY
EARWAX EARWIG EARWIGS EASE EASED EASEL EASELS EASES EASIER EASIEST EASILY EASING EAST EASTERN EASY
EAT EATABLE EATEN EATER EATERS EATERY EATING EATS EAVE EAVES EBB EBBED EBBING EBBS EBONIES EBONY
ECHELON ECHO ECHOED ECHOES ECHOIC ECHOING ECHOS ECLAIR ECLAIRS ECLAT ECLIPSE ECLOGUE ECOCIDE ECOLOGY
ECONOMY ECRU ECSTASY ECU ECUS ECZEMA EDAMAME EDDIED EDDIES EDDY EDDYING EDEMA EDEMAS EDGE EDGED
EDGER EDGERS EDGES EDGIER EDGIEST EDGILY EDGING EDGINGS EDGY EDIBLE EDIBLES EDICT EDICTS EDIFICE
EDIFIED EDIFIER EDIFIES EDIFY EDIT EDITED EDITING EDITION EDITOR EDITORS EDITS EDUCATE EDUCE EDUCED
EDUCES EDUCING EEK EEL EELS EERIE EERIER EERIEST EERILY EFF EFFACE EFFACED EFFACES EFFECT EFFECTS
EFFED EFFENDI EFFETE EFFIGY EFFING EFFORT EFFORTS EFFS EFFUSE EFFUSED EFFUSES EGAD EGG EGGCUP
EGGCUPS EGGED EGGHEAD EGGING EGGNOG EGGS EGO EGOISM EGOIST EGOISTS EGOS EGOTISM EGOTIST EGRESS EGRET
EGRETS EH EIDER EIDERS EIGHT EIGHTH EIGHTHS EIGHTS EIGHTY EITHER EJECT EJECTED EJECTOR EJECTS EKE
EKED EKES EKING ELAN ELAND ELANDS ELAPSE ELAPSED ELAPSES ELASTIC ELATE ELATED ELATES ELATING ELATION
ELBOW ELBOWED ELBOWS ELDER ELDERLY ELDERS ELDEST ELECT ELECTED ELECTOR ELECTS ELEGANT ELEGIAC
ELEGIES ELEGY ELEMENT ELEVATE ELEVEN ELEVENS ELF ELFIN ELFISH ELICIT ELICITS ELIDE ELIDED ELIDES
ELIDING ELISION ELITE ELITES ELITISM ELITIST ELIXIR ELIXIRS ELK ELKS ELL ELLIPSE ELLS ELM ELMS
ELODEA ELODEAS ELOPE ELOPED ELOPES ELOPING ELSE
ELUDE ELUDED ELUDES ELUDING ELUSIVE ELVEN ELVER ELVERS
ELVES ELVISH EMAIL EMAILED EMAILS EMANATE EMBALM EMBALMS EMBANK EMBANKS EMBARGO EMBARK EMBARKS
EMBASSY EMBED EMBEDS EMBER EMBERS EMBLEM EMBLEMS EMBODY EMBOSS EMBOWER EMBRACE EMBROIL EMBRYO
EMBRYOS EMCEE EMCEED EMCEES EMEND EMENDED EMENDS EMERALD EMERGE EMERGED EMERGES EMERITA EMERY EMETIC
EMETICS EMIGRE EMIGRES EMINENT EMIR EMIRATE EMIRS EMIT EMITS EMITTED EMITTER EMO EMOJI EMOJIS EMOS
EMOTE EMOTED EMOTES EMOTING EMOTION EMOTIVE EMPATHY EMPEROR EMPIRE EMPIRES EMPIRIC EMPLOY EMPLOYS
EMPOWER EMPRESS EMPTIED EMPTIER EMPTIES EMPTILY EMPTY EMS EMU EMULATE EMUS ENABLE ENABLED ENABLER
ENABLES ENACT ENACTED ENACTS ENAMEL ENAMELS ENAMOR ENAMORS ENAMOUR ENCAMP ENCAMPS ENCASE ENCASED
ENCASES ENCHAIN ENCHANT ENCLAVE ENCLOSE ENCODE ENCODED ENCODER ENCODES ENCORE ENCORED ENCORES
ENCRUST ENCRYPT ENCYST ENCYSTS END ENDEAR ENDEARS ENDED ENDEMIC ENDGAME ENDING ENDINGS ENDIVE
ENDIVES ENDLESS ENDMOST ENDORSE ENDOW ENDOWED ENDOWS ENDS ENDUE ENDUED ENDUES ENDUING ENDURE ENDURED
ENDURES ENDWAYS ENEMA ENEMAS ENEMIES ENEMY ENERGY ENFOLD ENFOLDS ENFORCE ENGAGE ENGAGED ENGAGES
ENGINE ENGINES ENGORGE ENGRAM ENGRAMS ENGRAVE ENGROSS ENGULF ENGULFS ENHANCE ENIGMA ENIGMAS ENJOIN
ENJOINS ENJOY ENJOYED ENJOYS ENLARGE ENLIST ENLISTS ENLIVEN ENMESH ENMITY ENNOBLE ENNUI ENOUGH
ENPLANE ENRAGE ENRAGED ENRAGES ENRICH ENROLL ENROLLS ENS ENSIGN ENSIGNS ENSLAVE ENSNARE ENSUE ENSUED
ENSUES ENSUING ENSURE ENSURED ENSURER ENSURES ENTAIL ENTAILS ENTENTE ENTER ENTERED ENTERS ENTHUSE
ENTICE ENTICED ENTICES ENTIRE ENTITLE ENTITY ENTOMB ENTOMBS ENTRANT ENTRAP ENTRAPS ENTREAT ENTREE
ENTREES ENTRIES ENTROPY ENTRUST ENTRY ENTWINE ENVELOP ENVENOM ENVIED ENVIES ENVIOUS ENVOY ENVOYS
ENVY ENVYING ENZYME ENZYMES EOLIAN EON EONS EPAULET EPEE EPEES EPIC EPICS EPICURE EPIGRAM EPISODE
EPISTLE EPITAPH EPITHET EPITOME EPOCH EPOCHAL EPOCHS EPOXIED EPOXIES EPOXY EPSILON EQUABLE EQUABLY
EQUAL EQUALED EQUALLY EQUALS EQUATE EQUATED EQUATES EQUATOR EQUERRY EQUINE EQUINES EQUINOX EQUIP
EQUIPS EQUITY ERA ERAS ERASE ERASED ERASER ERASERS ERASES ERASING ERASURE ERBIUM ERE ERECT ERECTED
ERECTLY ERECTOR ERECTS ERELONG EREMITE ERG ERGO ERGOT ERGS ERMINE ERMINES ERODE ERODED ERODES
ERODING EROSION EROSIVE EROTIC EROTICA EROTICS ERR ERRAND ERRANDS ERRANT ERRATA ERRATAS ERRATIC
ERRATUM ERRED ERRING ERROR ERRORS ERRS ERSATZ ERST ERUCT ERUCTED ERUCTS ERUDITE ERUPT ERUPTED ERUPTS
ESCAPE ESCAPED ESCAPEE ESCAPES ESCHEW ESCHEWS ESCORT ESCORTS ESCROW ESCROWS ESCUDO ESCUDOS ESPIED
ESPIES ESPOUSE ESPRIT ESPY ESPYING ESQUIRE ESSAY ESSAYED ESSAYER ESSAYS ESSENCE ESTATE ESTATES
ESTEEM ESTEEMS ESTER ESTERS ESTROUS ESTRUS ESTUARY ETA ETAS ETCH ETCHED ETCHER ETCHERS ETCHES
ETCHING ETERNAL ETHANE ETHANOL ETHER ETHIC ETHICAL ETHICS ETHNIC ETHNICS ETHOS ETHYL ETUDE ETUDES
EUCHRE EUCHRED EUCHRES EUGENIC EULOGY EUNUCH EUNUCHS EUPHONY EUREKA EURO EUROS EVACUEE EVADE EVADED
EVADER EVADERS EVADES EVADING EVASION EVASIVE EVE EVEN EVENED EVENER EVENEST EVENING EVENLY EVENS
EVENT EVENTS EVER EVERY EVES EVICT EVICTED EVICTS EVIDENT EVIL EVILER EVILEST EVILLER EVILLY EVILS
EVINCE EVINCED EVINCES EVOKE EVOKED EVOKES EVOKING EVOLVE EVOLVED EVOLVES EWE EWER EWERS EWES EX
EXABYTE EXACT EXACTED EXACTER EXACTLY EXACTS EXALT EXALTED EXALTS EXAM EXAMINE EXAMPLE EXAMS EXCEED
EXCEEDS EXCEL EXCELS EXCEPT EXCEPTS EXCERPT EXCESS EXCISE EXCISED EXCISES EXCITE EXCITED EXCITER
EXCITES EXCLAIM EXCLUDE EXCRETA EXCRETE EXCUSE EXCUSED EXCUSES EXEC EXECS EXECUTE EXEMPT EXEMPTS
EXERT EXERTED EXERTS EXES EXEUNT EXHALE EXHALED EXHALES EXHAUST EXHIBIT EXHORT EXHORTS EXHUME
EXHUMED EXHUMES EXIGENT EXILE EXILED EXILES EXILING EXIST EXISTED EXISTS EXIT EXITED EXITING EXITS
EXODUS EXOTIC EXOTICA EXOTICS EXPAND EXPANDS EXPANSE EXPAT EXPATS EXPECT EXPECTS EXPEL EXPELS EXPEND
EXPENDS EXPENSE EXPERT EXPERTS EXPIATE EXPIRE EXPIRED EXPIRES EXPIRY EXPLAIN EXPLODE EXPLOIT EXPLORE
EXPO EXPORT EXPORTS EXPOS EXPOSE EXPOSED EXPOSES EXPOUND EXPRESS EXPUNGE EXTANT EXTEND EXTENDS
EXTENT EXTENTS EXTINCT EXTOL EXTOLS EXTORT EXTORTS EXTRA EXTRACT EXTRAS EXTREME EXTRUDE EXUDE EXUDED
EXUDES EXUDING EXULT EXULTED EXULTS EXURB EXURBAN EXURBIA EXURBS EYE EYEBALL EYEBROW EYED EYEFUL
EYEFULS EYEING EYELASH EYELESS EYELET EYELETS EYELID EYELIDS EYES EYESORE EYEWASH
FAB FABLE FABLED FABLES FABRIC FABRICS FACADE FACADES FACE FACED FACES FACET FACETED FACETS FACIAL
FACIALS FACILE FACING FACINGS FACT FACTION FACTOID FACTOR FACTORS FACTORY FACTS FACTUAL FACULTY FAD
FADDISH FADDIST FADDY FADE FADED FADES FADING FADS FAERIE FAERIES FAFF FAFFED FAFFING FAFFS FAGGED
FAGGING FAIENCE FAIL FAILED FAILING FAILLE FAILS FAILURE FAIN FAINER FAINEST FAINT FAINTED FAINTER
FAINTLY FAINTS FAIR FAIRER FAIREST FAIRIES FAIRING FAIRLY FAIRS FAIRWAY FAIRY FAITH FAITHS FAJITA
FAJITAS FAKE FAKED FAKER FAKERS FAKES FAKING FAKIR FAKIRS FALCON FALCONS FALL FALLACY FALLEN FALLING
FALLOFF FALLOUT FALLOW FALLOWS FALLS FALSE FALSELY FALSER FALSEST FALSIE FALSIES FALSIFY FALSITY
FALTER FALTERS FAME FAMED FAMILY FAMINE FAMINES FAMISH FAMOUS FAN FANATIC FANBOY FANBOYS FANCIED
FANCIER FANCIES FANCILY FANCY FANDOM FANFARE FANG FANGED FANGS FANNED FANNIES FANNING FANNY FANS
FANTAIL FANTASY FANZINE FAR FARAD FARADS FARAWAY FARCE FARCES FARE FARED FARES FARINA FARING FARM
FARMED FARMER FARMERS FARMING FARMS FARO FARRAGO FARRIER FARROW FARROWS FART FARTED FARTHER FARTING
FARTS FASCIA FASCIAS FASCISM FASCIST FASHION FAST FASTED FASTEN FASTENS FASTER FASTEST FASTING FASTS
FAT FATAL FATALLY FATBACK FATE FATED FATEFUL FATES FATHEAD FATHER FATHERS FATHOM FATHOMS FATIGUE
FATING FATNESS FATS FATSO FATSOS FATTEN FATTENS FATTER FATTEST FATTIER FATTIES FATTY FATUITY FATUOUS
FATWA FATWAS FAUCET FAUCETS FAULT FAULTED FAULTS FAULTY FAUN FAUNA FAUNAS FAUNS FAUVISM FAUVIST FAVE
FAVES FAVOR FAVORED FAVORS FAVOUR FAVOURS FAWN FAWNED FAWNER FAWNERS FAWNING FAWNS FAX FAXED FAXES
FAXING FAY FAYER FAYEST FAYS FAZE FAZED FAZES FAZING FEALTY FEAR FEARED FEARFUL FEARING FEARS FEAST
FEASTED FEASTS FEAT FEATHER FEATS FEATURE FEBRILE FECAL FECES FECUND FED FEDERAL FEDORA FEDORAS FEDS
FEE FEEBLE FEEBLER FEEBLY FEED FEEDBAG FEEDER FEEDERS FEEDING FEEDLOT FEEDS FEEL FEELER FEELERS
FEELING FEELS FEES FEET FEIGN FEIGNED FEIGNS FEINT FEINTED FEINTS FEISTY FELINE FELINES FELL FELLA
FELLAS FELLED FELLER FELLERS FELLEST FELLING FELLOW FELLOWS FELLS FELON FELONS FELONY FELT FELTED
FELTING FELTS FEMALE FEMALES FEMORAL FEMUR FEMURS FEN FENCE FENCED FENCER FENCERS FENCES FENCING
FEND FENDED FENDER FENDERS FENDING FENDS FENNEL FENS FER FERAL FERMENT FERMIUM FERN FERNIER FERNS
FERNY FERRET FERRETS FERRIC FERRIED FERRIES FERROUS FERRULE FERRY FERTILE FERULE FERULES FERVENT
FERVID FERVOR FERVOUR FESS FESSED FESSES FESSING FEST FESTAL FESTER FESTERS FESTIVE FESTOON FESTS
FETA FETAL FETCH FETCHED FETCHER FETCHES FETE FETED FETES FETID FETING FETISH FETLOCK FETTER FETTERS
FETTLE FETUS FETUSES FEUD FEUDAL FEUDED FEUDING FEUDS FEVER FEVERED FEVERS FEW FEWER FEWEST FEWNESS
FEY FEZ FEZZES FIANCE FIANCEE FIANCES FIASCO FIAT FIATS FIB FIBBED FIBBER FIBBERS FIBBING FIBER
FIBERS FIBRE FIBRES FIBRIL FIBRILS FIBRIN FIBROID FIBROUS FIBS FIBULA FIBULAE FIBULAR FICHE FICHES
FICHU FICHUS FICKLE FICKLER FICTION FICTIVE FICUS FIDDLE FIDDLED FIDDLER FIDDLES FIDDLY FIDGET
FIDGETS FIDGETY FIE FIEF FIEFDOM FIEFS FIELD FIELDED FIELDER FIELDS FIEND FIENDS FIERCE FIERCER
FIERIER FIERY FIESTA FIESTAS FIFE FIFER FIFERS FIFES FIFTEEN FIFTH FIFTHLY FIFTHS FIFTIES FIFTY FIG
FIGHT FIGHTER FIGHTS FIGMENT FIGS FIGURE FIGURED FIGURES FILBERT FILCH FILCHED FILCHES FILE FILED
FILER FILERS FILES FILET FILIAL FILING FILINGS FILL FILLED FILLER FILLERS FILLET FILLETS FILLIES
FILLING FILLIP FILLIPS FILLS FILLY FILM FILMED FILMIER FILMING FILMS FILMY FILO FILTER FILTERS FILTH
FILTHY FIN FINAGLE FINAL FINALE FINALES FINALLY FINALS FINANCE FINCH FINCHES FIND FINDER FINDERS
FINDING FINDS FINE FINED FINELY FINER FINERY FINES FINESSE FINEST FINGER FINGERS FINIAL FINIALS
FINICAL FINICKY FINING FINIS FINISES FINISH FINITE FINK FINKED FINKING FINKS FINNED FINNY FINS FIR
FIRE FIREARM FIREBOX FIREBUG FIRED FIREFLY FIREMAN FIREMEN FIRER FIRERS FIRES FIRING FIRINGS FIRM
FIRMED FIRMER FIRMEST FIRMING FIRMLY FIRMS FIRS FIRST FIRSTLY FIRSTS FIRTH FIRTHS FISCAL FISCALS
FISH FISHED FISHER FISHERS FISHERY FISHES FISHIER FISHILY FISHING FISHNET FISHY FISSILE FISSION
FISSURE FIST FISTFUL FISTS FISTULA FIT FITFUL FITLY FITMENT FITNESS FITS FITTED FITTER FITTERS
FITTEST FITTING FIVE FIVER FIVERS FIVES FIX FIXABLE FIXATE FIXATED FIXATES FIXED FIXEDLY FIXER
FIXERS FIXES FIXING FIXINGS FIXITY FIXTURE FIZZ FIZZED FIZZES FIZZIER FIZZING FIZZLE FIZZLED FIZZLES
FIZZY FJORD FJORDS FLAB FLABBY FLACCID FLACK FLACKS FLAG FLAGGED FLAGMAN FLAGMEN FLAGON FLAGONS
FLAGS FLAIL FLAILED FLAILS FLAIR FLAIRS FLAK FLAKE FLAKED FLAKES FLAKIER FLAKING FLAKY FLAMAGE
FLAMBE FLAMBES FLAME FLAMED FLAMER FLAMERS FLAMES FLAMING FLAN FLANGE FLANGES FLANK FLANKED FLANKER
FLANKS FLANNEL FLANS FLAP FLAPPED FLAPPER FLAPS FLARE FLARED FLARES FLAREUP FLARING FLASH FLASHED
FLASHER FLASHES FLASHY FLASK FLASKS FLAT FLATBED FLATCAR FLATLET FLATLY FLATS FLATTED FLATTEN
FLATTER FLATTOP FLATUS FLAUNT FLAUNTS FLAVOR FLAVORS FLAVOUR FLAW FLAWED FLAWING FLAWS FLAX FLAXEN
FLAY FLAYED FLAYING FLAYS FLEA FLEABAG FLEAPIT FLEAS FLECK FLECKED FLECKS FLED FLEDGED FLEE FLEECE
FLEECED FLEECER FLEECES FLEECY FLEEING FLEES FLEET FLEETED FLEETER FLEETLY FLEETS FLESH FLESHED
FLESHES FLESHLY FLESHY FLEW FLEX FLEXED FLEXES FLEXING FLEXION FLICK FLICKED FLICKER FLICKS FLIED
FLIER FLIERS FLIES FLIEST FLIGHT FLIGHTS FLIGHTY FLIMSY FLINCH FLING FLINGS FLINT FLINTS FLINTY FLIP
FLIPPED FLIPPER FLIPPY FLIPS FLIRT FLIRTED FLIRTS FLIRTY FLIT FLITS FLITTED FLOAT FLOATED FLOATER
FLOATS FLOCK FLOCKED FLOCKS FLOE FLOES FLOG FLOGGED FLOGGER FLOGS FLOOD FLOODED FLOODER FLOODS FLOOR
FLOORED FLOORS FLOOZY FLOP FLOPPED FLOPPY FLOPS FLORA FLORAL FLORAS FLORET FLORETS FLORID FLORIN
FLORINS FLORIST FLOSS FLOSSED FLOSSES FLOSSY FLOTSAM FLOUNCE FLOUNCY FLOUR FLOURED FLOURS FLOURY
FLOUT FLOUTED FLOUTER FLOUTS FLOW FLOWED FLOWER FLOWERS FLOWERY FLOWING FLOWN FLOWS FLU FLUB FLUBBED
FLUBS FLUE FLUENCY FLUENT FLUES FLUFF FLUFFED FLUFFS FLUFFY FLUID FLUIDLY FLUIDS FLUKE FLUKES
FLUKIER FLUKY FLUME FLUMES FLUMMOX FLUNG FLUNK FLUNKED FLUNKS FLUNKY FLURRY FLUSH FLUSHED FLUSHER
FLUSHES FLUSTER FLUTE FLUTED FLUTES FLUTING FLUTIST FLUTTER FLUVIAL FLUX FLUXED FLUXES FLUXING FLY
FLYABLE FLYAWAY FLYBY FLYBYS FLYING FLYLEAF FLYOVER FLYPAST FLYTRAP FLYWAY FLYWAYS FOAL FOALED
FOALING FOALS FOAM FOAMED FOAMIER FOAMING FOAMS FOAMY FOB FOBBED FOBBING FOBS FOCAL FOCALLY FOCUS
FOCUSED FOCUSES FODDER FODDERS FOE FOES FOG FOGGED FOGGIER FOGGILY FOGGING FOGGY FOGHORN FOGIES FOGS
FOGY FOGYISH FOIBLE FOIBLES FOIL FOILED FOILING FOILS FOIST FOISTED FOISTS FOLD FOLDED FOLDER
FOLDERS FOLDING FOLDOUT FOLDS FOLIAGE FOLIC FOLIO FOLIOS FOLK FOLKS FOLKSY FOLKWAY FOLLIES FOLLOW
FOLLOWS FOLLY FOMENT FOMENTS FOND FONDANT FONDER FONDEST FONDLE FONDLED FONDLES FONDLY FONDUE
FONDUES FONT FONTS FOO FOOBAR FOOD FOODIE FOODIES FOODS FOOL FOOLED FOOLERY FOOLING FOOLISH FOOLS
FOOT FOOTAGE FOOTED FOOTER FOOTERS FOOTIE FOOTING FOOTMAN FOOTMEN FOOTS FOOTSIE FOOTY FOP FOPPERY
FOPPISH FOPS FOR FORA FORAGE FORAGED FORAGER FORAGES FORAY FORAYED FORAYS FORBADE FORBEAR FORBID
FORBIDS FORBORE FORCE FORCED FORCEPS FORCES FORCING FORD FORDED FORDING FORDS FORE FOREARM FOREGO
FOREIGN FORELEG FOREMAN FOREMEN FORES FORESAW FORESEE FOREST FORESTS FOREVER FORFEIT FORGAVE FORGE
FORGED FORGER FORGERS FORGERY FORGES FORGET FORGETS FORGING FORGIVE FORGO FORGOER FORGOES FORGONE
FORGOT FORK FORKED FORKFUL FORKING FORKS FORLORN FORM FORMAL FORMALS FORMAT FORMATS FORMED FORMER
FORMIC FORMING FORMS FORMULA FORSAKE FORSOOK FORT FORTE FORTES FORTH FORTIES FORTIFY FORTS FORTUNE
FORTY FORUM FORUMS FORWARD FORWENT FOSSA FOSSIL FOSSILS FOSTER FOSTERS FOUGHT FOUL FOULARD FOULED
FOULER FOULEST FOULING FOULLY FOULS FOUND FOUNDED FOUNDER FOUNDRY FOUNDS FOUNT FOUNTS FOUR FOURS
FOURTH FOURTHS FOWL FOWLED FOWLING FOWLS FOX FOXED FOXES FOXFIRE FOXHOLE FOXHUNT FOXIER FOXIEST
FOXILY FOXING FOXTROT FOXY FOYER FOYERS FRACAS FRACK FRACKED FRACKS FRACTAL FRAG FRAGILE FRAGS FRAIL
FRAILER FRAILLY FRAILTY FRAME FRAMED FRAMER FRAMERS FRAMES FRAMING FRANC FRANCS FRANK FRANKED
FRANKER FRANKLY FRANKS FRANTIC FRAPPE FRAPPES FRAT FRATS FRAUD FRAUDS FRAUGHT FRAY FRAYED FRAYING
FRAYS FRAZZLE FREAK FREAKED FREAKS FREAKY FRECKLE FRECKLY FREE FREEBIE FREED FREEDOM FREEING FREELY
FREEMAN FREEMEN FREER FREES FREESIA FREEST FREEWAY FREEZE FREEZER FREEZES FREIGHT FRENCH FRENZY
FRESCO FRESH FRESHEN FRESHER FRESHET FRESHLY FRET FRETFUL FRETS FRETSAW FRETTED FRIABLE FRIAR FRIARS
FRIARY FRIDGE FRIDGES FRIED FRIEND FRIENDS FRIES FRIEZE FRIEZES FRIG FRIGATE FRIGGED FRIGHT FRIGHTS
FRIGID FRIGS FRILL FRILLED FRILLS FRILLY FRINGE FRINGED FRINGES FRISK FRISKED FRISKS FRISKY FRISSON
FRITTER FRITZ FRIZZ FRIZZED FRIZZES FRIZZLE FRIZZLY FRIZZY FRO FROCK FROCKS FROG FROGMAN FROGMEN
FROGS FROLIC FROLICS FROM FROND FRONDS FRONT FRONTAL FRONTED FRONTS FROSH FROST FROSTED FROSTS
FROSTY FROTH FROTHED FROTHS FROTHY FROWARD FROWN FROWNED FROWNS FROWZY FROZE FROZEN FRUGAL FRUIT
FRUITED FRUITS FRUITY FRUMP FRUMPS FRUMPY FRUSTUM FRY FRYER FRYERS FRYING FTPERS FTPING FUCHSIA
FUDDLE FUDDLED FUDDLES FUDGE FUDGED FUDGES FUDGING FUEHRER FUEL FUELED FUELING FUELS FUG FUGAL FUGGY
FUGUE FUGUES FUHRER FUHRERS FULCRUM FULFILL FULL FULLED FULLER FULLERS FULLEST FULLING FULLS FULLY
FULSOME FUMBLE FUMBLED FUMBLER FUMBLES FUME FUMED FUMES FUMIER FUMIEST FUMING FUMS FUMY FUN FUND
FUNDED FUNDING FUNDS FUNERAL FUNFAIR FUNGAL FUNGI FUNGOID FUNGOUS FUNGUS FUNK FUNKED FUNKIER FUNKING
FUNKS FUNKY FUNNEL FUNNELS FUNNER FUNNEST FUNNIER FUNNIES FUNNILY FUNNY FUR FURBISH FURIES FURIOUS
FURL FURLED FURLING FURLONG FURLS FURNACE FURNISH FUROR FURORS FURRED FURRIER FURRING FURROW FURROWS
FURRY FURS FURTHER FURTIVE FURY FURZE FUSE FUSED FUSEE FUSEES FUSES FUSIBLE FUSING FUSION FUSIONS
FUSS FUSSED FUSSES FUSSIER FUSSILY FUSSING FUSSPOT FUSSY FUSTIAN FUSTIER FUSTY FUTILE FUTON FUTONS
FUTURE FUTURES FUTZ FUTZED FUTZES FUTZING FUZZ FUZZED FUZZES FUZZIER FUZZILY FUZZING FUZZY
GAB GABBED GABBIER GABBING GABBLE GABBLED GABBLES GABBY GABFEST GABLE GABLED GABLES GABS GAD GADDED
GADDER GADDERS GADDING GADFLY GADGET GADGETS GADS GAFF GAFFE GAFFED GAFFER GAFFERS GAFFES GAFFING
GAFFS GAG GAGA GAGGED GAGGING GAGGLE GAGGLES GAGS GAIETY GAILY GAIN GAINED GAINER GAINERS GAINFUL
GAINING GAINS GAINSAY GAIT GAITER GAITERS GAITS GAL GALA GALAS GALAXY GALE GALENA GALES GALL GALLANT
GALLED GALLEON GALLERY GALLEY GALLEYS GALLING GALLIUM GALLON GALLONS GALLOP GALLOPS GALLOWS GALLS
GALOOT GALOOTS GALORE GALOSH GALS GALUMPH GAMBIT GAMBITS GAMBLE GAMBLED GAMBLER GAMBLES GAMBOL
GAMBOLS GAME GAMED GAMELY GAMER GAMES GAMEST GAMETE GAMETES GAMETIC GAMIER GAMIEST GAMIN GAMINE
GAMINES GAMING GAMINS GAMMA GAMMAS GAMMON GAMMY GAMUT GAMUTS GAMY GANDER GANDERS GANG GANGED GANGING
GANGLIA GANGS GANGSTA GANGWAY GANJA GANNET GANNETS GANTLET
GANTRY GAOL GAP GAPE GAPED GAPES GAPING GAPS
GAR GARAGE GARAGED GARAGES GARB GARBAGE GARBED GARBING GARBLE GARBLED GARBLES GARBS GARCON GARCONS
GARDEN GARDENS GARFISH GARGLE GARGLED GARGLES GARISH GARLAND GARLIC GARMENT GARNER GARNERS GARNET
GARNETS GARNISH GARRET GARRETS GARROTE GARS GARTER GARTERS GAS GASBAG GASBAGS GASEOUS GASES GASH
GASHED GASHES GASHING GASKET GASKETS GASMAN GASMEN GASOHOL GASP GASPED GASPING GASPS GASSED GASSES
GASSIER GASSING GASSY GASTRIC GATE GATEAU GATEAUX GATED GATES GATEWAY GATHER GATHERS GATING GATOR
GATORS GAUCHE GAUCHER GAUCHO GAUCHOS GAUDIER GAUDILY GAUDY GAUGE GAUGED GAUGES GAUGING GAUNT GAUNTER
GAUZE GAUZIER GAUZY GAVE GAVEL GAVELS GAVOTTE GAWD GAWK GAWKED GAWKIER GAWKILY GAWKING GAWKS GAWKY
GAWP GAWPED GAWPING GAWPS GAY GAYER GAYEST GAYNESS GAYS GAZE GAZEBO GAZEBOS GAZED GAZELLE GAZER
GAZERS GAZES GAZETTE GAZING GAZUMP GAZUMPS GEAR GEARBOX GEARED GEARING GEARS GECKO GECKOS GEDDIT GEE
GEED GEEING GEEK GEEKIER GEEKS GEEKY GEES GEESE GEEZER GEEZERS GEISHA GEL GELATIN GELCAP GELD GELDED
GELDING GELDS GELID GELLED GELLING GELS GEM GEMS GEN GENDER GENDERS GENE GENERA GENERAL GENERIC
GENES GENESES GENESIS GENETIC GENIAL GENIE GENIES GENII GENITAL GENIUS GENNED GENNING GENOME GENOMES
GENRE GENRES GENS GENT GENTEEL GENTIAN GENTILE GENTLE GENTLED GENTLER GENTLES GENTLY GENTRY GENTS
GENUINE GENUS GEODE GEODES GEODESY GEOLOGY GERBIL GERBILS GERM GERMANE GERMS GERUND GERUNDS GESTALT
GESTAPO GESTATE GESTURE GET GETAWAY GETS GETTING GETUP GEWGAW GEWGAWS GEYSER GEYSERS GHASTLY GHAT
GHATS GHEE GHERKIN GHETTO GHETTOS GHOST GHOSTED GHOSTLY GHOSTS GHOUL GHOULS GIANT GIANTS GIBBER
GIBBERS GIBBET GIBBETS GIBBON GIBBONS GIBBOUS GIBE GIBED GIBES GIBING GIBLET GIBLETS GIDDIER GIDDILY
GIDDY GIFT GIFTED GIFTING GIFTS GIG GIGABIT GIGGED GIGGING GIGGLE GIGGLED GIGGLER GIGGLES GIGGLY
GIGOLO GIGOLOS GIGS GILD GILDED GILDER GILDERS GILDING GILDS GILL GILLIE GILLIES GILLION GILLS GILT
GILTS GIMBALS GIMLET GIMLETS GIMME GIMMES GIMMICK GIMP GIMPED GIMPING GIMPS GIMPY GIN GINGER GINGERS
GINGERY GINGHAM GINKGO GINNED GINNING GINS GINSENG GIRAFFE GIRD GIRDED GIRDER GIRDERS GIRDING GIRDLE
GIRDLED GIRDLES GIRDS GIRL GIRLISH GIRLS GIRLY GIRO GIROS GIRT GIRTED GIRTH GIRTHS GIRTING GIRTS
GIST GIT GITE GITES GITS GIVE GIVEN GIVENS GIVER GIVERS GIVES GIVING GIVINGS GIZMO GIZMOS GIZZARD
GLACE GLACEED GLACES GLACIAL GLACIER GLAD GLADDEN GLADDER GLADE GLADES GLADLY GLADS GLAM GLAMOUR
GLANCE GLANCED GLANCES GLAND GLANDES GLANDS GLANS GLARE GLARED GLARES GLARING GLASS GLASSED GLASSES
GLASSY GLAZE GLAZED GLAZES GLAZIER GLAZING GLEAM GLEAMED GLEAMS GLEAN GLEANED GLEANER GLEANS GLEE
GLEEFUL GLEN GLENOID GLENS GLIB GLIBBER GLIBLY GLIDE GLIDED GLIDER GLIDERS GLIDES GLIDING GLIMMER
GLIMPSE GLINT GLINTED GLINTS GLISTEN GLISTER GLITCH GLITTER GLITZ GLITZY GLOAT GLOATED GLOATS GLOB
GLOBAL GLOBE GLOBED GLOBES GLOBING GLOBS GLOBULE GLOOM GLOOMY GLOP GLOPPY GLORIED GLORIES GLORIFY
GLORY GLOSS GLOSSED GLOSSES GLOSSY GLOTTAL GLOTTIS GLOVE GLOVED GLOVES GLOVING GLOW GLOWED GLOWER
GLOWERS GLOWING GLOWS GLUCOSE GLUE GLUED GLUES GLUEY GLUIER GLUIEST GLUING GLUM GLUMLY GLUMMER GLUT
GLUTEN GLUTS GLUTTED GLUTTON GLYPH GNARL GNARLED GNARLS GNARLY GNASH GNASHED GNASHES GNAT GNATS GNAW
GNAWED GNAWING GNAWS GNEISS GNOCCHI GNOME GNOMES GNOMIC GNOMISH GNU GNUS GO GOAD GOADED GOADING
GOADS GOAL GOALIE GOALIES GOALS GOAT GOATEE GOATEES GOATS GOB GOBBED GOBBET GOBBETS GOBBING GOBBLE
GOBBLED GOBBLER GOBBLES GOBLET GOBLETS GOBLIN GOBLINS GOBS GOD GODDAMN GODDESS GODHEAD GODHOOD
GODLESS GODLIER GODLIKE GODLY GODS GODSEND GODSON GODSONS GOER GOERS GOES GOFER GOFERS GOGGLE
GOGGLED GOGGLES GOING GOINGS GOITER GOITERS GOITRE GOITRES GOLD GOLDEN GOLDS GOLF GOLFED GOLFER
GOLFERS GOLFING GOLFS GOLLIES GOLLY GONAD GONADAL GONADS GONDOLA GONE GONER GONERS GONG GONGED
GONGING GONGS GONK GONKS GONNA GONZO GOO GOOBER GOOBERS GOOD GOODBYE GOODIES GOODISH GOODLY GOODS
GOODY GOOEY GOOF GOOFED GOOFIER GOOFING GOOFS GOOFY GOOGLE GOOGLED GOOGLES GOOGLY GOOIER GOOIEST
GOON GOONS GOOP GOOSE GOOSED GOOSES GOOSING GOPHER GOPHERS GORE GORED GORES GORGE GORGED GORGES
GORGING GORGON GORGONS GORIER GORIEST GORILLA GORILY GORING GORP GORPS GORSE GORY GOSH GOSHAWK
GOSLING GOSPEL GOSPELS GOSSIP GOSSIPS GOSSIPY GOT GOTCHA GOTCHAS GOTH GOTHS GOTTA GOTTEN GOUACHE
GOUGE GOUGED GOUGER GOUGERS GOUGES GOUGING GOULASH GOURD GOURDE GOURDES GOURDS GOURMET GOUT GOUTIER
GOUTY GOVERN GOVERNS GOWN GOWNED GOWNING GOWNS GRAB GRABBED GRABBER GRABBY GRABS GRACE GRACED GRACES
GRACING GRACKLE GRAD GRADATE GRADE GRADED GRADER GRADERS GRADES GRADING GRADS GRADUAL GRAFT GRAFTED
GRAFTER GRAFTS GRAHAM GRAHAMS GRAIL GRAIN GRAINED GRAINS GRAINY GRAM GRAMMAR GRAMPUS GRAMS GRAN
GRANARY GRAND GRANDAM GRANDEE GRANDER GRANDLY GRANDMA GRANDPA GRANDS GRANGE GRANGES GRANITE GRANNY
GRANOLA GRANS GRANT GRANTED GRANTEE GRANTER GRANTS GRANULE GRAPE GRAPES GRAPH GRAPHED GRAPHIC GRAPHS
GRAPNEL GRAPPLE GRASP GRASPED GRASPS GRASS GRASSED GRASSES GRASSY GRATE GRATED GRATER GRATERS GRATES
GRATIFY GRATIN GRATING GRATINS GRATIS GRAVE GRAVED GRAVEL GRAVELS GRAVELY GRAVEN GRAVER GRAVES
GRAVEST GRAVID GRAVIES GRAVING GRAVITY GRAVY GRAY GRAYED GRAYER GRAYEST GRAYING GRAYISH GRAYS GRAZE
GRAZED GRAZER GRAZERS GRAZES GRAZING GREASE GREASED GREASER GREASES GREASY GREAT GREATER GREATLY
GREATS GREBE GREBES GREED GREEDY GREEN GREENED GREENER GREENLY GREENS GREET GREETED GREETER GREETS
GREMLIN GRENADE GREP GREPPED GREPS GREW GREY GREYED GREYER GREYEST GREYING GREYISH GREYS GRIBBLE
GRID GRIDDLE GRIDS GRIEF GRIEFS GRIEVE GRIEVED GRIEVER GRIEVES GRIFFIN GRIFFON GRILL GRILLE GRILLED
GRILLES GRILLS GRIM GRIMACE GRIME GRIMED GRIMES GRIMIER GRIMING GRIMLY GRIMMER GRIMY GRIN GRIND
GRINDER GRINDS GRINNED GRINS GRIP GRIPE GRIPED GRIPER GRIPERS GRIPES GRIPING GRIPPE GRIPPED GRIPPER
GRIPS GRISLY GRIST GRISTLE GRISTLY GRIT GRITS GRITTED GRITTER GRITTY GRIZZLE GRIZZLY GROAN GROANED
GROANS GROAT GROATS GROCER GROCERS GROCERY GROG GROGGY GROIN GROINS GROK GROKKED GROKS GROMMET GROOM
GROOMED GROOMER GROOMS GROOVE GROOVED GROOVES GROOVY GROPE GROPED GROPER GROPERS GROPES GROPING
GROSS GROSSED GROSSER GROSSES GROSSLY GROTTO GROTTY GROUCH GROUCHY GROUND GROUNDS GROUP GROUPED
GROUPER GROUPIE GROUPS GROUSE GROUSED GROUSER GROUSES GROUT GROUTED GROUTS GROVE GROVEL GROVELS
GROVES GROW GROWER GROWERS GROWING GROWL GROWLED GROWLER GROWLS GROWN GROWNUP GROWS GROWTH GROWTHS
GRUB GRUBBED GRUBBER GRUBBY GRUBS GRUDGE GRUDGED GRUDGES GRUE GRUEL GRUES GRUFF GRUFFER GRUFFLY
GRUMBLE GRUMP GRUMPS GRUMPY GRUNGE GRUNGES GRUNGY GRUNION GRUNT GRUNTED GRUNTS GUANINE GUANO GUARANI
GUARD GUARDED GUARDER GUARDS GUAVA GUAVAS GUESS GUESSED GUESSER GUESSES GUEST GUESTED GUESTS GUFF
GUFFAW GUFFAWS GUIDE GUIDED GUIDER GUIDERS GUIDES GUIDING GUILD GUILDER GUILDS GUILE GUILT GUILTY
GUINEA GUINEAS GUISE GUISES GUITAR GUITARS GULAG GULAGS GULCH GULCHES GULDEN GULDENS GULF GULFS GULL
GULLED GULLET GULLETS GULLIES GULLING GULLS GULLY GULP GULPED GULPER GULPERS GULPING GULPS GUM
GUMBALL GUMBO GUMBOIL GUMBOOT GUMBOS GUMDROP GUMMED GUMMIER GUMMING GUMMY GUMS GUMSHOE GUN GUNBOAT
GUNFIRE GUNGE GUNGY GUNK GUNKY GUNMAN GUNMEN GUNNED GUNNEL GUNNELS GUNNER GUNNERS GUNNERY GUNNING
GUNNY GUNS GUNSHIP GUNSHOT GUNWALE GUPPIES GUPPY GURGLE GURGLED GURGLES GURNEY GURNEYS GURU GURUS
GUSH GUSHED GUSHER GUSHERS GUSHES GUSHIER GUSHING GUSHY GUSSET GUSSETS GUSSIED GUSSIES GUSSY GUST
GUSTED GUSTIER GUSTILY GUSTING GUSTO GUSTS GUSTY GUT GUTLESS GUTS GUTSIER GUTSY GUTTED GUTTER
GUTTERS GUTTIER GUTTING GUTTY GUV GUVNOR GUVNORS GUVS GUY GUYED GUYING GUYS GUZZLE GUZZLED GUZZLER
GUZZLES GYM GYMNAST GYMS GYMSLIP GYPSUM GYRATE GYRATED GYRATES GYRATOR GYRO GYROS GYVE
GYVED GYVES GYVING
HA HABIT HABITAT HABITS HABITUE HACK HACKED HACKER HACKERS HACKING HACKISH HACKLE HACKLES HACKNEY
HACKS HACKSAW HAD HADDOCK HADST HAFNIUM HAFT HAFTS HAG HAGGARD HAGGIS HAGGISH HAGGLE HAGGLED HAGGLER
HAGGLES HAGS HAHNIUM HAIKU HAIL HAILED HAILING HAILS HAIR HAIRCUT HAIRDO HAIRDOS HAIRED HAIRIER
HAIRNET HAIRPIN HAIRS HAIRY HAJ HAJJ HAJJES HAJJI HAJJIS HAKE HAKES HALAL HALBERD HALCYON HALE HALED
HALER HALES HALEST HALF HALFWAY HALFWIT HALIBUT HALING HALITE HALL HALLOO HALLOOS HALLOW HALLOWS
HALLS HALLWAY HALO HALOED HALOGEN HALOING HALON HALOS HALT HALTED HALTER HALTERS HALTING HALTS HALVE
HALVED HALVES HALVING HALYARD HAM HAMBURG HAMLET HAMLETS HAMMED HAMMER HAMMERS HAMMIER HAMMING
HAMMOCK HAMMY HAMPER HAMPERS HAMS HAMSTER HAND HANDBAG HANDCAR HANDED HANDFUL HANDGUN HANDIER
HANDILY HANDING HANDLE HANDLED HANDLER HANDLES HANDOUT HANDS HANDSAW HANDSET HANDY HANG HANGAR
HANGARS HANGDOG HANGED HANGER HANGERS HANGING HANGMAN HANGMEN HANGOUT HANGS HANGUP HANGUPS HANK
HANKER HANKERS HANKIE HANKIES HANKS HANSOM HANSOMS HAP HAPLESS HAPLOID HAPLY HAPPEN HAPPENS HAPPIER
HAPPILY HAPPY HARASS HARBOR HARBORS HARBOUR HARD HARDEN HARDENS HARDER HARDEST HARDHAT HARDIER
HARDILY HARDLY HARDTOP HARDY HARE HARED HARELIP HAREM HAREMS HARES HARICOT HARING HARK HARKED
HARKING HARKS HARLOT HARLOTS HARM HARMED HARMFUL HARMING HARMONY HARMS HARNESS HARP HARPED HARPIES
HARPING HARPIST HARPOON HARPS HARPY HARRIED HARRIER HARRIES HARROW HARROWS HARRY HARSH HARSHER
HARSHLY HART HARTS HARVEST HAS HASH HASHED HASHES HASHING HASHISH HASHTAG HASP HASPS HASSLE HASSLED
HASSLES HASSOCK HAST HASTE HASTED HASTEN HASTENS HASTES HASTIER HASTILY HASTING HASTY HAT HATBAND
HATBOX HATCH HATCHED HATCHES HATCHET HATE HATED HATEFUL HATER HATERS HATES HATH HATING HATPIN
HATPINS HATRED HATREDS HATS HATTED HATTER HATTERS HATTING HAUBERK HAUGHTY HAUL HAULAGE HAULED HAULER
HAULERS HAULIER HAULING HAULS HAUNCH HAUNT HAUNTED HAUNTER HAUNTS HAUTEUR HAVE HAVEN HAVENS HAVES
HAVING HAVOC HAW HAWED HAWING HAWK HAWKED HAWKER HAWKERS HAWKING HAWKISH HAWKS HAWS HAWSER HAWSERS
HAY HAYCOCK HAYED HAYING HAYLOFT HAYMOW HAYMOWS HAYRICK HAYRIDE HAYS HAYSEED HAYWIRE HAZARD HAZARDS
HAZE HAZED HAZEL HAZELS HAZER HAZERS HAZES HAZIER HAZIEST HAZILY HAZING HAZINGS HAZMAT HAZY HE HEAD
HEADED HEADER HEADERS HEADIER HEADILY HEADING HEADMAN HEADMEN HEADPIN HEADS HEADSET HEADWAY HEADY
HEAL HEALED HEALER HEALERS HEALING HEALS HEALTH HEALTHY HEAP HEAPED HEAPING HEAPS HEAR HEARD HEARER
HEARERS HEARING HEARKEN HEARS HEARSAY HEARSE HEARSES HEART HEARTEN HEARTH HEARTHS HEARTS HEARTY HEAT
HEATED HEATER HEATERS HEATH HEATHEN HEATHER HEATHS HEATING HEATS HEAVE HEAVED HEAVEN HEAVENS HEAVER
HEAVERS HEAVES HEAVIER HEAVIES HEAVILY HEAVING HEAVY HECK HECKLE HECKLED HECKLER HECKLES HECTARE
HECTIC HECTOR HECTORS HEDGE HEDGED HEDGER HEDGERS HEDGES HEDGING HEED HEEDED HEEDFUL HEEDING HEEDS
HEEHAW HEEHAWS HEEL HEELED HEELING HEELS HEFT HEFTED HEFTIER HEFTILY HEFTING HEFTS HEFTY HEGIRA
HEGIRAS HEIFER HEIFERS HEIGHT HEIGHTS HEINOUS HEIR HEIRESS HEIRS HEIST HEISTED HEISTS HELD HELICAL
HELICES HELIPAD HELIUM HELIX HELL HELLCAT HELLION HELLISH HELLO HELLOS HELLUVA HELM HELMET HELMETS
HELMS HELOT HELOTS HELP HELPED HELPER HELPERS HELPFUL HELPING HELPS HELVE HELVES HEM HEME HEMLINE
HEMLOCK HEMMED HEMMER HEMMERS HEMMING HEMP HEMPEN HEMS HEN HENCE HENNA HENNAED HENNAS HENPECK HENS
HEP HEPARIN HEPATIC HEPPER HEPPEST HER HERALD HERALDS HERB HERBAGE HERBAL HERBALS HERBS HERD HERDED
HERDER HERDERS HERDING HERDS HERE HEREBY HEREIN HEREOF HEREON HERESY HERETIC HERETO HERMIT HERMITS
HERNIA HERNIAL HERNIAS HERO HEROES HEROIC HEROICS HEROIN HEROINE HEROINS HEROISM HERON HERONS HERPES
HERRING HERS HERSELF HERTZ HES HESSIAN HETERO HETEROS HEW HEWED HEWER HEWERS HEWING HEWS HEX HEXAGON
HEXED HEXES HEXING HEY HEYDAY HEYDAYS HI HIATUS HIBACHI HICCUP HICCUPS HICK HICKEY HICKEYS HICKORY
HICKS HID HIDDEN HIDE HIDED HIDEOUS HIDEOUT HIDER HIDERS HIDES HIDING HIDINGS HIE HIED HIEING HIES
HIGH HIGHBOY HIGHER HIGHERS HIGHEST HIGHLY HIGHS HIGHWAY HIJACK HIJACKS HIKE HIKED HIKER HIKERS
HIKES HIKING HILL HILLIER HILLOCK HILLS HILLTOP HILLY HILT HILTS HIM HIMS HIMSELF HIND HINDER
HINDERS HINDS HING HINGE HINGED HINGES HINGING HINGS HINT HINTED HINTER HINTERS HINTING HINTS HIP
HIPBATH HIPBONE HIPNESS HIPPED HIPPER HIPPEST HIPPIE HIPPIES HIPPING HIPPO HIPPOS HIPPY HIPS HIPSTER
HIRE HIRED HIRES HIRING HIRSUTE HIS HISS HISSED HISSES HISSING HIST HISTORY HIT HITCH HITCHED
HITCHER HITCHES HITHER HITS HITTER HITTERS HITTING HIVE HIVED HIVES HIVING HIYA HMM HO HOAGIE
HOAGIES HOARD HOARDED HOARDER HOARDS HOARIER HOARSE HOARSER HOARY HOAX HOAXED HOAXER HOAXERS HOAXES
HOAXING HOB HOBBIES HOBBIT HOBBITS HOBBLE HOBBLED HOBBLER HOBBLES HOBBY HOBNAIL HOBNOB HOBNOBS HOBO
HOBOS HOBS HOCK HOCKED HOCKEY HOCKING HOCKS HOD HODS HOE HOECAKE HOED HOEDOWN HOEING HOER HOERS HOES
HOG HOGAN HOGANS HOGBACK HOGGED HOGGING HOGGISH HOGS HOGTIE HOGTIED HOGTIES HOGWASH HOICK HOICKED
HOICKS HOIST HOISTED HOISTS HOKE HOKED HOKES HOKEY HOKIER HOKIEST HOKING HOKUM HOLD HOLDALL HOLDER
HOLDERS HOLDING HOLDOUT HOLDS HOLDUP HOLDUPS HOLE HOLED HOLES HOLEY HOLIDAY HOLIER HOLIEST HOLING
HOLISM HOLLER HOLLERS HOLLIES HOLLOW HOLLOWS HOLLY HOLMIUM HOLS HOLSTER HOLY HOMAGE HOMAGES HOMBRE
HOMBRES HOMBURG HOME HOMEBOY HOMED HOMELY HOMER HOMERED HOMERS HOMES HOMEY HOMEYS HOMIER HOMIEST
HOMILY HOMING HOMINID HOMINY HOMONYM HON HONCHO HONCHOS HONE HONED HONER HONERS HONES HONEST HONESTY
HONEY HONEYED HONEYS HONING HONK HONKED HONKER HONKERS HONKING HONKS HONOR HONORED HONOREE HONORER
HONORS HONOUR HONOURS HONS HOOCH HOOD HOODED HOODIE HOODIES HOODING HOODLUM HOODOO HOODOOS HOODS
HOOEY HOOF HOOFED HOOFER HOOFERS HOOFING HOOFS HOOK HOOKAH HOOKAHS HOOKED HOOKER HOOKERS HOOKING
HOOKS HOOKUP HOOKUPS HOOKY HOOP HOOPED HOOPING HOOPLA HOOPS HOORAY HOOT HOOTED HOOTER HOOTERS
HOOTING HOOTS HOOVER HOOVERS HOOVES HOP HOPE HOPED HOPEFUL HOPES HOPING HOPPED HOPPER HOPPERS
HOPPING HOPS HORA HORAS HORDE HORDED HORDES HORDING HORIZON HORMONE HORN HORNED HORNET HORNETS
HORNIER HORNS HORNY HORRID HORRIFY HORROR HORRORS HORSE HORSED HORSES HORSEY HORSIER HORSING HOS
HOSANNA HOSE HOSED HOSES HOSIER HOSIERS HOSIERY HOSING HOSPICE HOST HOSTAGE HOSTED HOSTEL HOSTELS
HOSTESS HOSTILE HOSTING HOSTLER HOSTS HOT HOTBED HOTBEDS HOTBOX HOTCAKE HOTEL HOTELS HOTFOOT HOTHEAD
HOTKEY HOTKEYS HOTLINK HOTLY HOTNESS HOTPOT HOTPOTS HOTS HOTSHOT HOTTED HOTTER HOTTEST HOTTING HOUGH
HOUND HOUNDED HOUNDS HOUR HOURI HOURIS HOURLY HOURS HOUSE HOUSED HOUSES HOUSING HOVE HOVEL HOVELS
HOVER HOVERED HOVERS HOW HOWBEIT HOWDAH HOWDAHS HOWDY HOWEVER HOWL HOWLED HOWLER HOWLERS HOWLING
HOWLS HOWS HOYDEN HOYDENS HUB HUBBIES HUBBUB HUBBUBS HUBBY HUBCAP HUBCAPS HUBRIS HUBS HUDDLE HUDDLED
HUDDLES HUE HUED HUES HUFF HUFFED HUFFIER HUFFILY HUFFING HUFFS HUFFY HUG HUGE HUGELY HUGER HUGEST
HUGGED HUGGING HUGS HUH HULA HULAS HULK HULKING HULKS HULL HULLED HULLER HULLERS HULLING HULLS HUM
HUMAN HUMANE HUMANER HUMANLY HUMANS HUMBLE HUMBLED HUMBLER HUMBLES HUMBLY HUMBUG HUMBUGS HUMDRUM
HUMERAL HUMERI HUMERUS HUMID HUMIDLY HUMIDOR HUMMED HUMMER HUMMERS HUMMING HUMMOCK HUMMUS HUMOR
HUMORED HUMORS HUMOUR HUMOURS HUMP HUMPED HUMPH HUMPHED HUMPHS HUMPING HUMPS HUMS HUMUS HUNCH
HUNCHED HUNCHES HUNDRED HUNG HUNGER HUNGERS HUNGRY HUNK HUNKER HUNKERS HUNKIER HUNKS HUNKY HUNT
HUNTED HUNTER HUNTERS HUNTING HUNTS HURDLE HURDLED HURDLER HURDLES HURL HURLED HURLER HURLERS
HURLING HURLS HURRAH HURRAHS HURRIED HURRIES HURRY HURT HURTFUL HURTING HURTLE HURTLED HURTLES HURTS
HUSBAND HUSH HUSHED HUSHES HUSHING HUSK HUSKED HUSKER HUSKERS HUSKIER HUSKIES HUSKILY HUSKING HUSKS
HUSKY HUSSAR HUSSARS HUSSIES HUSSY HUSTLE HUSTLED HUSTLER HUSTLES HUT HUTCH HUTCHES HUTS HUZZAH
HUZZAHS HYBRID HYBRIDS HYDRA HYDRANT HYDRAS HYDRATE HYDRO HYDROUS HYENA HYENAS HYGIENE HYING HYMEN
HYMENS HYMN HYMNAL HYMNALS HYMNED HYMNING HYMNS HYPE HYPED HYPER HYPES HYPHEN HYPHENS HYPING HYPO
HYPOS HYSSOP
IAMB IAMBI IAMBIC IAMBICS IAMBS IAMBUS IBEX IBEXES IBID IBIDEM IBIS IBISES ICE ICEBERG ICEBOAT
ICEBOX ICECAP ICECAPS ICED ICEMAN ICEMEN ICES ICICLE ICICLES ICIER ICIEST ICILY ICINESS ICING ICINGS
ICKIER ICKIEST ICKY ICON ICONIC ICONS ICTUS ICY ID IDEA IDEAL IDEALLY IDEALS IDEAS IDEM IDES IDIOCY
IDIOM IDIOMS IDIOT IDIOTIC IDIOTS IDLE IDLED IDLER IDLERS IDLES IDLEST IDLING IDLY IDOL IDOLISE
IDOLIZE IDOLS IDS IDYLL IDYLLIC IDYLLS IF IFFIER IFFIEST IFFY IFS IGLOO IGLOOS IGNEOUS IGNITE
IGNITED IGNITES IGNOBLE IGNOBLY IGNORE IGNORED IGNORES IGUANA IGUANAS ILEA ILEITIS ILEUM ILIA ILIUM
ILK ILKS ILL ILLEGAL ILLICIT ILLNESS ILLS ILLUS IMAGE IMAGED IMAGERY IMAGES IMAGINE IMAGING IMAGO
IMAGOES IMAM IMAMS IMBIBE IMBIBED IMBIBER IMBIBES IMBUE IMBUED IMBUES IMBUING IMITATE IMMENSE
IMMERSE IMMORAL IMMUNE IMMURE IMMURED IMMURES IMP IMPACT IMPACTS IMPAIR IMPAIRS IMPALA IMPALAS
IMPALE IMPALED IMPALES IMPANEL IMPART IMPARTS IMPASSE IMPASTO IMPEACH IMPEDE IMPEDED IMPEDES IMPEL
IMPELS IMPEND IMPENDS IMPERF IMPERIL IMPETUS IMPIETY IMPINGE IMPIOUS IMPISH IMPLANT IMPLIED IMPLIES
IMPLODE IMPLORE IMPLY IMPORT IMPORTS IMPOSE IMPOSED IMPOSER IMPOSES IMPOST IMPOSTS IMPOUND IMPRESS
IMPRINT IMPROVE IMPS IMPUGN IMPUGNS IMPULSE IMPURE IMPURER IMPUTE IMPUTED IMPUTES IN INANE INANELY
INANER INANEST INANITY INAPT INAPTLY INBOARD INBORN INBOUND INBOX INBOXES INBRED INBREED INBUILT
INCED INCENSE INCEST INCH INCHED INCHES INCHING INCING INCISE INCISED INCISES INCISOR INCITE INCITED
INCITER INCITES INCLINE INCLUDE INCOME INCOMER INCOMES INCUBUS INCUR INCURS INDEED INDENT INDENTS
INDEX INDEXED INDEXER INDEXES INDICES INDICT INDICTS INDIE INDIES INDIGO INDITE INDITED INDITES
INDIUM INDOOR INDOORS INDUCE INDUCED INDUCER INDUCES INDUCT INDUCTS INDULGE INDWELL INDWELT INEPT
INEPTLY INERT INERTIA INERTLY INEXACT INFAMY INFANCY INFANT INFANTS INFARCT INFECT INFECTS INFER
INFERNO INFERS INFEST INFESTS INFIDEL INFIELD INFILL INFILLS INFIRM INFIX INFLAME INFLATE INFLECT
INFLICT INFLOW INFLOWS INFLUX INFO INFORM INFORMS INFRA INFUSE INFUSED INFUSER INFUSES INGENUE
INGEST INGESTS INGOT INGOTS INGRAIN INGRATE INGRESS INGROWN INHABIT INHALE INHALED INHALER INHALES
INHERE INHERED INHERES INHERIT INHIBIT INHUMAN INITIAL INJECT INJECTS INJURE INJURED INJURER INJURES
INJURY INK INKBLOT INKED INKIER INKIEST INKING INKLING INKS INKWELL INKY INLAID INLAND INLAY INLAYS
INLET INLETS INLINE INMATE INMATES INMOST INN INNARDS INNATE INNER INNING INNINGS INNIT INNS INPUT
INPUTS INQUEST INQUIRE INQUIRY INROAD INROADS INRUSH INS INSANE INSANER INSEAM INSEAMS INSECT
INSECTS INSERT INSERTS INSET INSETS INSHORE INSIDE INSIDER INSIDES INSIGHT INSIPID INSIST INSISTS
INSOFAR INSOLE INSOLES INSPECT INSPIRE INSTALL INSTANT INSTAR INSTATE INSTEAD INSTEP INSTEPS INSTILL
INSULAR INSULIN INSULT INSULTS INSURE INSURED INSURER INSURES INTACT INTAKE INTAKES INTEGER INTEND
INTENDS INTENSE INTENT INTENTS INTER INTERIM INTERN INTERNS INTERS INTO INTONE INTONED INTONER
INTONES INTRO INTROIT INTROS INTRUDE INTUIT INTUITS INURE INURED INURES INURING INVADE INVADED
INVADER INVADES INVALID INVEIGH INVENT INVENTS INVERSE INVERT INVERTS INVEST INVESTS INVITE INVITED
INVITEE INVITES INVOICE INVOKE INVOKED INVOKES INVOLVE INWARD INWARDS IOCTL IODIDE IODIDES IODINE
IODISE IODISED IODISES IODIZE IODIZED IODIZES ION IONIC IONISE IONISED IONISER IONISES IONIZE
IONIZED IONIZER IONIZES IONS IOTA IOTAS IPECAC IPECACS IRATE IRATELY IRE IREFUL IRENIC IRIDES
IRIDIUM IRIS IRISES IRK IRKED IRKING IRKS IRKSOME IRON IRONED IRONIC IRONIES IRONING IRONS IRONY
IRRUPT IRRUPTS IS ISLAND ISLANDS ISLE ISLES ISLET ISLETS ISM ISMS ISOBAR ISOBARS ISOLATE ISOMER
ISOMERS ISOTOPE ISSUE ISSUED ISSUER ISSUERS ISSUES ISSUING ISTHMUS IT ITALIC ITALICS ITCH ITCHED
ITCHES ITCHIER ITCHING ITCHY ITEM ITEMISE ITEMIZE ITEMS ITERATE ITS ITSELF IVIED IVIES IVORIES IVORY
IVY
JAB JABBED JABBER JABBERS JABBING JABOT JABOTS JABS JACK JACKAL JACKALS JACKASS JACKDAW JACKED
JACKET JACKETS JACKING JACKPOT JACKS JADE JADED JADEDLY JADEITE JADES JADING JAG JAGGED JAGGIES JAGS
JAGUAR JAGUARS JAIL JAILED JAILER JAILERS JAILING JAILS JALOPY JAM JAMB JAMBS JAMMED JAMMIER JAMMING
JAMMY JAMS JANGLE JANGLED JANGLER JANGLES JANITOR JAPAN JAPANS JAPE JAPED JAPES JAPING JAR JARFUL
JARFULS JARGON JARRED JARRING JARS JASMINE JASPER JATO JATOS JAUNT JAUNTED JAUNTS JAUNTY JAVA
JAVELIN JAW JAWBONE JAWED JAWING JAWLINE JAWS JAY JAYBIRD JAYS JAYWALK JAZZ JAZZED JAZZES JAZZIER
JAZZING JAZZY JEALOUS JEAN JEANS JEEP JEEPS JEER JEERED JEERING JEERS JEEZ JEJUNA JEJUNE JEJUNUM
JELL JELLED JELLIED JELLIES JELLING JELLO JELLOS JELLS JELLY JEMMIED JEMMIES JEMMY JENNET JENNETS
JENNIES JENNY JERK JERKED JERKIER JERKILY JERKIN JERKING JERKINS JERKS JERKY JERSEY JERSEYS JEST
JESTED JESTER JESTERS JESTING JESTS JET JETPORT JETS JETSAM JETTED JETTIES JETTING JETTY JEWEL
JEWELED JEWELER JEWELRY JEWELS JIB JIBBED JIBBING JIBE JIBED JIBES JIBING JIBS JIFF JIFFIES JIFFS
JIFFY JIG JIGGED JIGGER JIGGERS JIGGING JIGGLE JIGGLED JIGGLES JIGGLY JIGS JIGSAW JIGSAWS JIHAD
JIHADS JILT JILTED JILTING JILTS JIMMIED JIMMIES JIMMY JINGLE JINGLED JINGLES JINGLY JINK JINKED
JINKING JINKS JINN JINNI JINX JINXED JINXES JINXING JITNEY JITNEYS JITTERS JITTERY JIVE JIVED JIVES
JIVING JOB JOBBED JOBBER JOBBERS JOBBING JOBLESS JOBS JOCK JOCKEY JOCKEYS JOCKS JOCOSE JOCULAR
JOCUND JOEY JOEYS JOG JOGGED JOGGER JOGGERS JOGGING JOGGLE JOGGLED JOGGLES JOGS JOHN JOHNNY JOHNS
JOIN JOINED JOINER JOINERS JOINERY JOINING JOINS JOINT JOINTED JOINTLY JOINTS JOIST JOISTS JOJOBA
JOKE JOKED JOKER JOKERS JOKES JOKEY JOKIER JOKIEST JOKING JOLLIED JOLLIER JOLLIES JOLLILY JOLLITY
JOLLY JOLT JOLTED JOLTER JOLTERS JOLTING JOLTS JONQUIL JOSH JOSHED JOSHER JOSHERS JOSHES JOSHING
JOSTLE JOSTLED JOSTLES JOT JOTS JOTTED JOTTER JOTTERS JOTTING JOULE JOULES JOUNCE JOUNCED JOUNCES
JOUNCY JOURNAL JOURNEY JOURNO JOURNOS JOUST JOUSTED JOUSTER JOUSTS JOVIAL JOWL JOWLIER JOWLS JOWLY
JOY JOYED JOYFUL JOYING JOYLESS JOYOUS JOYRIDE JOYRODE JOYS JUBILEE JUDDER JUDDERS JUDGE JUDGED
JUDGES JUDGING JUDO JUG JUGFUL JUGFULS JUGGED JUGGING JUGGLE JUGGLED JUGGLER JUGGLES JUGS JUGULAR
JUICE JUICED JUICER JUICERS JUICES JUICIER JUICILY JUICING JUICY JUJITSU JUJUBE JUJUBES JUKEBOX
JULEP JULEPS JUMBLE JUMBLED JUMBLES JUMBO JUMBOS JUMP JUMPED JUMPER JUMPERS JUMPIER JUMPILY JUMPING
JUMPS JUMPY JUN JUNCO JUNCOS JUNGLE JUNGLES JUNIOR JUNIORS JUNIPER JUNK JUNKED JUNKER JUNKERS JUNKET
JUNKETS JUNKIE JUNKIER JUNKIES JUNKING JUNKS JUNTA JUNTAS JURIDIC JURIES JURIST JURISTS JUROR JURORS
JURY JURYMAN JURYMEN JUST JUSTER JUSTEST JUSTICE JUSTIFY JUSTLY JUT JUTE JUTS JUTTED JUTTING
KABOOM KABUKI KADDISH KAHUNA KAHUNAS KAISER KAISERS KALE KAOLIN KAPOK KAPPA KAPPAS KAPUT KARAKUL
KARAOKE KARAT KARATE KARATS KARMA KARMIC KART KARTS KATYDID KAYAK KAYAKED KAYAKS KAYO KAYOED KAYOING
KAYOS KAZOO KAZOOS KEBAB KEBABS KEEL KEELED KEELING KEELS KEEN KEENED KEENER KEENEST KEENING KEENLY
KEENS KEEP KEEPER KEEPERS KEEPING KEEPS KEG KEGS KELP KELVIN KELVINS KEN KENNED KENNEL KENNELS
KENNING KENO KENS KEPI KEPIS KEPT KERATIN KERB KERNEL KERNELS KESTREL KETCH KETCHES KETCHUP KETTLE
KETTLES KEY KEYED KEYHOLE KEYING KEYNOTE KEYPAD KEYPADS KEYS KEYWORD KHAKI KHAKIS KHAN KHANS KIBBLE
KIBBLED KIBBLES KIBBUTZ KIBITZ KIBOSH KICK KICKED KICKER KICKERS KICKIER KICKING KICKOFF KICKS KICKY
KID KIDDED KIDDER KIDDERS KIDDIE KIDDIES KIDDING KIDDISH KIDDO KIDDOS KIDNAP KIDNAPS KIDNEY KIDNEYS
KIDS KIDSKIN KILL KILLED KILLER KILLERS KILLING KILLJOY KILLS KILN KILNED KILNING KILNS KILO KILOS
KILOTON KILT KILTED KILTER KILTS KIMONO KIMONOS KIN KIND KINDA KINDER KINDEST KINDLE KINDLED KINDLES
KINDLY KINDRED KINDS KINE KINES KINETIC KINFOLK KING KINGDOM KINGLY KINGPIN KINGS KINK KINKED
KINKIER KINKILY KINKING KINKS KINKY KINSHIP KINSMAN KINSMEN KIOSK KIOSKS KIP KIPPED KIPPER KIPPERS
KIPPING KIPS KIRSCH KISMET KISS KISSED KISSER KISSERS KISSES KISSING KISSOFF KIT KITCHEN KITE KITED
KITES KITH KITING KITS KITSCH KITSCHY KITTED KITTEN KITTENS KITTIES KITTING KITTY KIWI KIWIS KLAXON
KLAXONS KLUDGE KLUDGED KLUDGES KLUGE KLUGED KLUGES KLUTZ KLUTZES KLUTZY KNACK KNACKER KNACKS KNAVE
KNAVERY KNAVES KNAVISH KNEAD KNEADED KNEADER KNEADS KNEE KNEECAP KNEED KNEEING KNEEL KNEELS KNEES
KNELL KNELLED KNELLS KNELT KNEW KNICKER KNIFE KNIFED KNIFES KNIFING KNIGHT KNIGHTS KNISH KNISHES
KNIT KNITS KNITTED KNITTER KNIVES KNOB KNOBBLY KNOBBY KNOBS KNOCK KNOCKED KNOCKER KNOCKS KNOLL
KNOLLS KNOT KNOTS KNOTTED KNOTTY KNOW KNOWING KNOWN KNOWS KNUCKLE KNURL KNURLED KNURLS KOALA KOALAS
KOAN KOANS KOHL KOI KOLA KOLAS KOOK KOOKIER KOOKS KOOKY KOPECK KOPECKS KORMA KOSHER KOSHERS KOWTOW
KOWTOWS KRAAL KRAALS KRILL KRONA KRONE KRONER KRONOR KRONUR KRYPTON KUCHEN KUCHENS KUDOS KUDZU
KUDZUS KUMQUAT KVETCH
LAB LABEL LABELED LABELS LABIA LABIAL LABIALS LABILE LABIUM LABOR LABORED LABORER LABORS LABOUR
LABOURS LABS LAC LACE LACED LACES LACIER LACIEST LACING LACK LACKED LACKEY LACKEYS LACKING LACKS
LACONIC LACQUER LACTATE LACTEAL LACTIC LACTOSE LACUNA LACUNAE LACY LAD LADDER LADDERS LADDIE LADDIES
LADDISH LADE LADED LADEN LADES LADIES LADING LADINGS LADLE LADLED LADLES LADLING LADS LADY LADYBUG
LAG LAGER LAGERS LAGGARD LAGGED LAGGING LAGOON LAGOONS LAGS LAID LAIN LAIR LAIRD LAIRDS LAIRS LAITY
LAKE LAKES LAM LAMA LAMAS LAMB LAMBADA LAMBDA LAMBDAS LAMBED LAMBENT LAMBING LAMBKIN LAMBS LAME
LAMED LAMELY LAMENT LAMENTS LAMER LAMERS LAMES LAMEST LAMINA LAMINAE LAMINAR LAMING LAMMED LAMMING
LAMP LAMPOON LAMPREY LAMPS LAMS LANAI LANAIS LANCE LANCED LANCER LANCERS LANCES LANCET LANCETS
LANCING LAND LANDAU LANDAUS LANDED LANDER LANDING LANDS LANE LANES LANGUID LANGUOR LANK LANKER
LANKEST LANKIER LANKLY LANKY LANOLIN LANTERN LANYARD LAP LAPDOG LAPDOGS LAPEL LAPELS LAPIN LAPINS
LAPPED LAPPET LAPPETS LAPPING LAPS LAPSE LAPSED LAPSES LAPSING LAPTOP LAPTOPS LAPWING LARCENY LARCH
LARCHES LARD LARDED LARDER LARDERS LARDIER LARDING LARDS LARDY LARGE LARGELY LARGER LARGES LARGESS
LARGEST LARGISH LARGO LARGOS LARIAT LARIATS LARK LARKED LARKING LARKS LARVA LARVAE LARVAL LARYNX
LASAGNA LASAGNE LASE LASED LASER LASERS LASES LASH LASHED LASHES LASHING LASING LASS LASSES LASSIE
LASSIES LASSO LASSOED LASSOS LAST LASTED LASTING LASTLY LASTS LAT LATCH LATCHED LATCHES LATE LATELY
LATENCY LATENT LATER LATERAL LATEST LATEX LATH LATHE LATHED LATHER LATHERS LATHERY LATHES LATHING
LATHS LATICES LATISH LATRINE LATS LATTE LATTER LATTES LATTICE LAUD LAUDED LAUDING LAUDS LAUGH
LAUGHED LAUGHS LAUNCH LAUNDER LAUNDRY LAUREL LAURELS LAV LAVA LAVAGE LAVE LAVED LAVES LAVING LAVISH
LAVS LAW LAWFUL LAWLESS LAWMAN LAWMEN LAWN LAWNS LAWS LAWSUIT LAWYER LAWYERS LAX LAXER LAXEST LAXITY
LAXLY LAXNESS LAY LAYAWAY LAYER LAYERED LAYERS LAYETTE LAYING LAYMAN LAYMEN LAYOFF LAYOFFS LAYOUT
LAYOUTS LAYOVER LAYS LAYUP LAYUPS LAZE LAZED LAZES LAZIED LAZIER LAZIES LAZIEST LAZILY LAZING LAZY
LAZYING LEA LEACH LEACHED LEACHES LEAD LEADED LEADEN LEADER LEADERS LEADING LEADS LEAF LEAFAGE
LEAFED LEAFIER LEAFING LEAFLET LEAFS LEAFY LEAGUE LEAGUED LEAGUES LEAK LEAKAGE LEAKED LEAKIER
LEAKING LEAKS LEAKY LEAN LEANED LEANER LEANEST
LEANING LEANS LEANT LEAP LEAPED LEAPER LEAPERS LEAPING
LEAPS LEAPT LEARN LEARNED LEARNER LEARNS LEARNT LEAS
LEASE LEASED LEASER LEASERS LEASES LEASH LEASHED LEASHES
LEASING LEAST LEATHER LEAVE LEAVED LEAVEN LEAVENS LEAVER LEAVERS LEAVES LEAVING LECH LECHED LECHER
LECHERS LECHERY LECHES LECHING LECTERN LECTURE LED LEDGE LEDGER LEDGERS LEDGES LEE LEECH LEECHED
LEECHES LEEK LEEKS LEER LEERED LEERIER LEERING LEERS LEERY LEES LEEWARD LEEWAY LEFT LEFTER LEFTEST
LEFTIES LEFTISM LEFTIST LEFTS LEFTY LEG LEGACY LEGAL LEGALLY LEGALS LEGATE LEGATEE LEGATES LEGATO
LEGATOS LEGEND LEGENDS LEGGED LEGGIER LEGGING LEGGY LEGHORN LEGIBLE LEGIBLY LEGION LEGIONS LEGIT
LEGLESS LEGMAN LEGMEN LEGROOM LEGS LEGUME LEGUMES LEGWORK LEI LEIS LEISURE LEMMA LEMMAS LEMME
LEMMING LEMON LEMONS LEMONY LEMUR LEMURS LEND LENDER LENDERS LENDING LENDS LENGTH LENGTHS LENGTHY
LENIENT LENS LENSES LENT LENTIL LENTILS LENTO LEONINE LEOPARD LEOTARD LEPER LEPERS LEPROSY LEPROUS
LEPTA LEPTON LEPTONS LESBIAN LESION LESIONS LESS LESSEE LESSEES LESSEN LESSENS LESSER LESSON LESSONS
LESSOR LESSORS LEST LET LETDOWN LETHAL LETS LETTER LETTERS LETTING LETTUCE LETUP LETUPS LEVEE LEVEES
LEVEL LEVELED LEVELER LEVELLY LEVELS LEVER LEVERED LEVERS LEVIED LEVIER LEVIERS LEVIES LEVITY LEVY
LEVYING LEWD LEWDER LEWDEST LEWDLY LEXER LEXERS LEXICAL LEXICON LEXIS LIABLE LIAISE LIAISED LIAISES
LIAISON LIAR LIARS LIB LIBBER LIBBERS LIBEL LIBELED LIBELER LIBELS LIBERAL LIBERTY LIBIDO LIBIDOS
LIBRARY LICE LICENCE LICENSE LICHEN LICHENS LICIT LICITLY LICK LICKED LICKING LICKS LID LIDDED
LIDLESS LIDO LIDOS LIDS LIE LIED LIEDER LIEF LIEFER LIEFEST LIEGE LIEGES LIEN LIENS LIES LIEU LIFE
LIFER LIFERS LIFT LIFTED LIFTER LIFTERS LIFTING LIFTOFF LIFTS LIGATE LIGATED LIGATES LIGHT LIGHTED
LIGHTEN LIGHTER LIGHTLY LIGHTS LIGNITE LIKABLE LIKE LIKED LIKELY LIKEN LIKENED LIKENS LIKER LIKES
LIKEST LIKING LILAC LILACS LILIES LILO LILOS LILT LILTED LILTING LILTS LILY LIMB LIMBER LIMBERS
LIMBO LIMBOS LIMBS LIME LIMEADE LIMED LIMES LIMEY LIMEYS LIMIER LIMIEST LIMING LIMIT LIMITED LIMITER
LIMITS LIMN LIMNED LIMNING LIMNS LIMO LIMOS LIMP LIMPED LIMPER LIMPEST LIMPET LIMPETS LIMPID LIMPING
LIMPLY LIMPS LIMY LINAGE LINDEN LINDENS LINE LINEAGE LINEAL LINEAR LINED LINEMAN LINEMEN LINEN
LINENS LINER LINERS LINES LINEUP LINEUPS LING LINGER LINGERS LINGO LINGOES LINGS LINGUAL LINING
LININGS LINK LINKAGE LINKED LINKER LINKING LINKMAN LINKMEN LINKS LINKUP LINKUPS LINNET LINNETS LINO
LINSEED LINT LINTED LINTEL LINTELS LINTIER LINTING LINTS LINTY LION LIONESS LIONISE LIONIZE LIONS
LIP LIPID LIPIDS LIPPED LIPPY LIPREAD LIPS LIQUEFY LIQUEUR LIQUID LIQUIDS LIQUOR LIQUORS LIRA LIRE
LISLE LISP LISPED LISPER LISPERS LISPING LISPS LISSOME LIST LISTED LISTEN LISTENS LISTING LISTS LIT
LITANY LITCHI LITCHIS LITE LITER LITERAL LITERS LITHE LITHELY LITHER LITHEST LITHIUM LITMUS LITOTES
LITRE LITRES LITTER LITTERS LITTLE LITTLER LITURGY LIVABLE LIVE LIVED LIVELY LIVEN LIVENED LIVENS
LIVER LIVERS LIVERY LIVES LIVEST LIVID LIVIDLY LIVING LIVINGS LIZARD LIZARDS LLAMA LLAMAS LLANO
LLANOS LO LOAD LOADED LOADER LOADERS LOADING LOADS LOAF LOAFED LOAFER LOAFERS LOAFING LOAFS LOAM
LOAMIER LOAMY LOAN LOANED LOANER LOANERS LOANING LOANS LOATH LOATHE LOATHED LOATHER LOATHES LOAVES
LOB LOBAR LOBBED LOBBER LOBBERS LOBBIED LOBBIES LOBBING LOBBY LOBE LOBED LOBES LOBS LOBSTER LOCAL
LOCALE LOCALES LOCALLY LOCALS LOCATE LOCATED LOCATES LOCATOR LOCI LOCK LOCKED LOCKER LOCKERS LOCKET
LOCKETS LOCKING LOCKJAW LOCKOUT LOCKS LOCKUP LOCKUPS LOCO LOCOS LOCUM LOCUMS LOCUS LOCUST LOCUSTS
LODE LODES LODGE LODGED LODGER LODGERS LODGES LODGING LOFT LOFTED LOFTIER LOFTILY LOFTING LOFTS
LOFTY LOG LOGBOOK LOGE LOGES LOGGED LOGGER LOGGERS LOGGIA LOGGIAS LOGGING LOGIC LOGICAL LOGIER
LOGIEST LOGIN LOGINS LOGJAM LOGJAMS LOGO LOGOFF LOGOFFS LOGON LOGONS LOGOS LOGOUT LOGOUTS LOGS LOGY
LOIN LOINS LOITER LOITERS LOLCAT LOLCATS LOLL LOLLED LOLLIES LOLLING LOLLOP LOLLOPS LOLLS LOLLY LONE
LONELY LONER LONERS LONG LONGBOW LONGED LONGER LONGEST LONGING LONGISH LONGS LOO LOOFAH LOOFAHS LOOK
LOOKED LOOKER LOOKERS LOOKING LOOKOUT LOOKS LOOKUP LOOM LOOMED LOOMING LOOMS LOON LOONIE LOONIER
LOONIES LOONS LOONY LOOP LOOPED LOOPIER LOOPING LOOPS LOOPY LOOS LOOSE LOOSED LOOSELY LOOSEN LOOSENS
LOOSER LOOSES LOOSEST LOOSING LOOT LOOTED LOOTER LOOTERS LOOTING LOOTS LOP LOPE LOPED LOPES LOPING
LOPPED LOPPING LOPS LORD LORDED LORDING LORDLY LORDS LORE LORIS LORISES LORN LORRIES LORRY LOSE
LOSER LOSERS LOSES LOSING LOSINGS LOSS LOSSES LOST LOT LOTION LOTIONS LOTS LOTTERY LOTTO LOTUS
LOTUSES LOUCHE LOUD LOUDER LOUDEST LOUDLY LOUGH LOUGHS LOUNGE LOUNGED LOUNGER LOUNGES LOUR LOURED
LOURING LOURS LOUSE LOUSED LOUSES LOUSIER LOUSILY LOUSING LOUSY LOUT LOUTISH LOUTS LOUVER LOUVERS
LOVABLE LOVABLY LOVE LOVED LOVELY LOVER LOVERS LOVES LOVEY LOVEYS LOVING LOW LOWBORN LOWBOY LOWBOYS
LOWBROW LOWDOWN LOWED LOWER LOWERED LOWERS LOWEST LOWING LOWISH LOWLAND LOWLIER LOWLIFE LOWLY
LOWNESS LOWS LOX LOYAL LOYALER LOYALLY LOYALTY LOZENGE LUAU LUAUS LUBBER LUBBERS LUBE LUBED LUBES
LUBING LUCID LUCIDLY LUCK LUCKED LUCKIER LUCKILY LUCKING LUCKS LUCKY LUCRE LUDO LUFF LUFFED LUFFING
LUFFS LUG LUGE LUGES LUGGAGE LUGGED LUGGER LUGGERS LUGGING LUGHOLE LUGS LUGSAIL LULL LULLABY LULLED
LULLING LULLS LULU LULUS LUMBAGO LUMBAR LUMBER LUMBERS LUMMOX LUMP LUMPED LUMPEN LUMPIER LUMPING
LUMPISH LUMPS LUMPY LUNACY LUNAR LUNATIC LUNCH LUNCHED LUNCHES LUNG LUNGE LUNGED LUNGES LUNGFUL
LUNGING LUNGS LUPINE LUPINES LUPUS LURCH LURCHED LURCHES LURE LURED LURES LURGY LURID LURIDLY LURING
LURK LURKED LURKER LURKERS LURKING LURKS LUSH LUSHER LUSHES LUSHEST LUSHLY LUST LUSTED LUSTER
LUSTFUL LUSTIER LUSTILY LUSTING LUSTRE LUSTS LUSTY LUTE LUTES LUXURY LYCEUM LYCEUMS LYCHEE LYE LYING
LYMPH LYNCH LYNCHED LYNCHER LYNCHES LYNX LYNXES LYRE LYRES LYRIC LYRICAL LYRICS
MA MAC MACABRE MACADAM MACAQUE MACAW MACAWS MACE MACED MACES MACH MACHETE MACHINE MACHO MACING
MACRAME MACRO MACRON MACRONS MACROS MACS MAD MADAM MADAME MADAMS MADCAP MADCAPS MADDEN MADDENS
MADDER MADDERS MADDEST MADDING MADE MADLY MADMAN MADMEN MADNESS MADRAS MADRASA MADS MAESTRO MAFIA
MAFIAS MAFIOSI MAFIOSO MAG MAGE MAGENTA MAGGOT
MAGGOTS MAGGOTY MAGI MAGIC MAGICAL MAGICS MAGMA MAGNATE
MAGNET MAGNETO MAGNETS MAGNIFY MAGNUM MAGNUMS MAGPIE MAGPIES MAGS MAGUS MAHATMA MAHOUT MAHOUTS MAID
MAIDEN MAIDENS MAIDS MAIL MAILBAG MAILBOX MAILED MAILER MAILERS MAILING MAILLOT MAILMAN MAILMEN
MAILS MAIM MAIMED MAIMING MAIMS MAIN MAINLY MAINS MAINTOP MAIZE MAIZES MAJESTY MAJOR MAJORED MAJORLY
MAJORS MAKE MAKER MAKERS MAKES MAKEUP MAKEUPS MAKING MAKINGS MALADY MALAISE MALARIA MALE MALEFIC
MALES MALICE MALIGN MALIGNS MALL MALLARD MALLET MALLETS MALLOW MALLOWS MALLS MALT MALTED MALTEDS
MALTIER MALTING MALTOSE MALTS MALTY MALWARE MAM MAMA MAMAS MAMBA MAMBAS MAMBO MAMBOED MAMBOS MAMMA
MAMMAL MAMMALS MAMMARY MAMMIES MAMMON MAMMOTH MAMMY MAMS MAN MANACLE MANAGE MANAGED MANAGER MANAGES
MANANA MANANAS MANATEE MANDALA MANDATE MANDREL MANE MANED MANEGE MANES MANFUL MANGA MANGE MANGED
MANGER MANGERS MANGIER MANGLE MANGLED MANGLER MANGLES MANGO MANGOES MANGY MANHOLE MANHOOD MANHUNT
MANIA MANIAC MANIACS MANIAS MANIC MANICS MANIKIN MANILA MANIOC MANIOCS MANKIND MANKY MANLIER MANLIKE
MANLY MANNA MANNED MANNER MANNERS MANNING MANNISH MANOR MANORS MANQUE MANS MANSARD MANSE MANSES
MANSION MANTA MANTAS MANTEL MANTELS MANTES MANTIS MANTLE MANTLED MANTLES MANTRA MANTRAS MANUAL
MANUALS MANUMIT MANURE MANURED MANURES MANY MAP MAPLE MAPLES MAPPED MAPPER MAPPERS MAPPING MAPS MAR
MARABOU MARACA MARACAS MARAUD MARAUDS MARBLE MARBLED MARBLES MARCH MARCHED MARCHER MARCHES MARE
MARES MARGE MARGIN MARGINS MARIA MARIMBA MARINA MARINAS MARINE MARINER MARINES MARITAL MARK MARKED
MARKER MARKERS MARKET MARKETS MARKING MARKKA MARKKAA MARKS MARKUP MARKUPS MARL MARLIN MARLINS MARMOT
MARMOTS MAROON MAROONS MARQUE MARQUEE MARQUES MARQUIS MARRED MARRIED MARRIES MARRING MARROW MARROWS
MARRY MARS MARSH MARSHAL MARSHES MARSHY MART MARTEN MARTENS MARTIAL MARTIAN MARTIN MARTINI MARTINS
MARTS MARTYR MARTYRS MARVEL MARVELS MAS MASCARA MASCOT MASCOTS MASER MASERS MASH MASHED MASHER
MASHERS MASHES MASHING MASHUP MASHUPS MASK MASKED MASKER MASKERS MASKING MASKS MASON MASONIC MASONRY
MASONS MASQUE MASQUES MASS MASSAGE MASSED MASSES MASSEUR MASSIF MASSIFS MASSING MASSIVE MAST MASTED
MASTER MASTERS MASTERY MASTIC MASTIFF MASTOID MASTS MAT MATADOR MATCH MATCHED MATCHES MATE MATED
MATER MATERS MATES MATEY MATEYS MATH MATHS MATINEE MATING MATINS MATRIX MATRON MATRONS MATS
MATTE MATTED MATTER MATTERS MATTES MATTING MATTOCK MATURE MATURED MATURER MATURES MATZO MATZOH
MATZOHS MATZOS MATZOT MATZOTH MAUDLIN MAUL MAULED MAULER MAULERS MAULING MAULS MAUNDER MAUVE MAVEN
MAVENS MAW MAWKISH MAWS MAX MAXED MAXES MAXI MAXILLA MAXIM MAXIMAL MAXIMS MAXIMUM MAXING MAXIS MAY
MAYBE MAYBES MAYDAY MAYDAYS MAYFLY MAYHEM MAYO MAYOR MAYORAL MAYORS MAYPOLE MAYST MAZE MAZES MAZURKA
ME MEAD MEADOW MEADOWS MEAGER MEAL MEALIER MEALS MEALY MEAN MEANDER MEANER MEANEST MEANIE MEANIES
MEANING MEANLY MEANS MEANT MEANY MEASLES MEASLY MEASURE MEAT MEATIER MEATS MEATY MECCA MECCAS MED
MEDAL MEDALS MEDDLE MEDDLED MEDDLER MEDDLES MEDIA MEDIAL MEDIAN MEDIANS MEDIAS MEDIATE MEDIC MEDICAL
MEDICO MEDICOS MEDICS MEDIUM MEDIUMS MEDLEY MEDLEYS MEDULLA MEDUSA MEDUSAE MEED MEEK MEEKER MEEKEST
MEEKLY MEET MEETING MEETS MEG MEGA MEGABIT MEGATON MEGS MEH MEIOSIS MEIOTIC MELANGE MELANIN MELD
MELDED MELDING MELDS MELEE MELEES MELLOW MELLOWS MELODIC MELODY MELON MELONS MELT MELTED MELTING
MELTS MEMBER MEMBERS MEME MEMENTO MEMES MEMO MEMOIR MEMOIRS MEMORY MEMOS MEN MENACE MENACED MENACES
MENAGE MENAGES MEND MENDED MENDER MENDERS MENDING MENDS MENFOLK MENIAL MENIALS MENINX MENISCI
MENORAH MENSCH MENSES MENTAL MENTHOL MENTION MENTOR MENTORS MENU MENUS MEOW MEOWED MEOWING MEOWS
MERCER MERCERS MERCIES MERCURY MERCY MERE MERELY MERES MEREST MERGE MERGED MERGER MERGERS MERGES
MERGING MERINO MERINOS MERIT MERITED MERITS MERMAID MERMAN MERMEN MERRIER MERRILY MERRY MESA MESAS
MESCAL MESCALS MESH MESHED MESHES MESHING MESON MESONS MESS MESSAGE MESSED MESSES MESSIAH MESSIER
MESSILY MESSING MESSY MESTIZO MET META METAL METALED METALS METE METED METEOR METEORS METER METERED
METERS METES METHANE METHOD METHODS METHS METHYL METIER METIERS METING METRE METRES METRIC METRICS
METRO METROS METTLE MEW MEWED MEWING MEWL MEWLED MEWLING MEWLS MEWS MEZZO MEZZOS MIASMA MIASMAS MIC
MICA MICE MICK MICKEY MICKEYS MICKS MICRO MICROBE MICRON MICRONS MICROS MICS MID MIDAIR MIDDAY
MIDDEN MIDDENS MIDDIES MIDDLE MIDDLES MIDDY MIDGE MIDGES MIDGET MIDGETS MIDI MIDIS MIDLAND MIDLIFE
MIDMOST MIDRIB MIDRIBS MIDRIFF MIDSIZE MIDST MIDTERM MIDTOWN MIDWAY MIDWAYS MIDWEEK MIDWIFE MIDYEAR
MIEN MIENS MIFF MIFFED MIFFING MIFFS MIGHT MIGHTY MIGRANT MIGRATE MIKADO MIKADOS MIKE MIKED MIKES
MIKING MIL MILADY MILCH MILD MILDER MILDEST MILDEW MILDEWS MILDLY MILE MILEAGE MILER MILERS MILES
MILIEU MILIEUS MILITIA MILK MILKED MILKER MILKERS MILKIER MILKING MILKMAN MILKMEN MILKS MILKSOP
MILKY MILL MILLAGE MILLED MILLER MILLERS MILLET MILLING MILLION MILLS MILS MILT MILTED MILTING MILTS
MIME MIMED MIMES MIMETIC MIMIC MIMICRY MIMICS MIMING MIMOSA MIMOSAS MIN MINARET MINCE MINCED MINCER
MINCERS MINCES MINCING MIND MINDED MINDER MINDERS MINDFUL MINDING MINDS MINDSET MINE MINED MINER
MINERAL MINERS MINES MINGLE MINGLED MINGLES MINGY MINI MINIBAR MINIBUS MINICAB MINICAM MINIM MINIMAL
MINIMS MINIMUM MINING MINION MINIONS MINIS MINIVAN MINK MINKS MINNOW MINNOWS MINOR MINORED MINORS
MINSTER MINT MINTAGE MINTED MINTER MINTERS MINTIER MINTING MINTS MINTY MINUEND MINUET MINUETS MINUS
MINUSES MINUTE MINUTED MINUTER MINUTES MINUTIA MINX MINXES MIRACLE MIRAGE MIRAGES MIRE MIRED MIRES
MIRIER MIRIEST MIRING MIRROR MIRRORS MIRTH MIRY MISCALL MISCAST MISCUE MISCUED MISCUES MISDEAL
MISDEED MISDID MISDO MISDOES MISDONE MISER MISERLY MISERS MISERY MISFILE MISFIRE MISFIT MISFITS
MISHAP MISHAPS MISHEAR MISLAID MISLAY MISLAYS MISLEAD MISLED MISNAME MISPLAY MISREAD MISRULE MISS
MISSAL MISSALS MISSED MISSES MISSILE MISSING MISSION MISSIVE MISSTEP MISSUS MIST MISTAKE MISTED
MISTER MISTERS MISTIER MISTILY MISTIME MISTING MISTOOK MISTRAL MISTS MISTY MISTYPE MISUSE MISUSED
MISUSES MITE MITER MITERED MITERS MITES MITOSES MITOSIS MITOTIC MITRE MITRES MITT MITTEN MITTENS
MITTS MIX MIXABLE MIXED MIXER MIXERS MIXES MIXING MIXTURE MIZZEN MIZZENS MOAN MOANED MOANER MOANERS
MOANING MOANS MOAT MOATED MOATS MOB MOBBED MOBBING MOBILE MOBILES MOBS MOBSTER MOCHA MOCK MOCKED
MOCKER MOCKERS MOCKERY MOCKING MOCKS MOD MODAL MODALS MODDED MODDING MODE MODEL MODELED MODELER
MODELS MODEM MODEMS MODERN MODERNS MODES MODEST MODESTY MODICUM MODIFY MODISH MODS MODULAR MODULE
MODULES MODULO MODULUS MOGGY MOGUL MOGULS MOHAIR MOI MOIETY MOIL MOILED MOILING MOILS MOIRE MOIRES
MOIST MOISTEN MOISTER MOISTLY MOLAR MOLARS MOLD MOLDED MOLDER MOLDERS MOLDIER MOLDING MOLDS MOLDY
MOLE MOLES MOLEST MOLESTS MOLL MOLLIES MOLLIFY MOLLS MOLLUSK MOLLY MOLT MOLTED MOLTEN MOLTER MOLTERS
MOLTING MOLTS MOM MOMENT MOMENTA MOMENTS MOMMIES MOMMY MOMS MONARCH MONEY MONEYED MONEYS MONGER
MONGERS MONGREL MONIES MONIKER MONISM MONIST MONISTS MONITOR MONK MONKEY MONKEYS
MONKISH MONKS MONO MONOCLE MONODIC MONODY MONOMER MONSOON MONSTER MONTAGE MONTH MONTHLY MONTHS MOO
MOOCH MOOCHED MOOCHER MOOCHES MOOD MOODIER MOODILY MOODS MOODY MOOED MOOING MOON MOONED MOONING
MOONLIT MOONS MOOR MOORED MOORHEN MOORING MOORS MOOS MOOSE MOOT MOOTED MOOTING MOOTS MOP MOPE MOPED
MOPEDS MOPER MOPERS MOPES MOPEY MOPIER MOPIEST MOPING MOPISH MOPPED MOPPET MOPPETS MOPPING MOPS
MORAINE MORAL MORALE MORALLY MORALS MORASS MORAY MORAYS MORBID MORDANT MORE MOREISH MOREL MORELS
MORES MORGUE MORGUES MORN MORNING MORNS MOROCCO MORON MORONIC MORONS MOROSE MORPH MORPHED MORPHIA
MORPHS MORROW MORROWS MORSEL MORSELS MORTAL MORTALS MORTAR MORTARS MORTIFY MORTISE MOS MOSAIC
MOSAICS MOSEY MOSEYED MOSEYS MOSH MOSHED MOSHES MOSHING MOSQUE MOSQUES MOSS MOSSES MOSSIER MOSSY
MOST MOSTLY MOT MOTE MOTEL MOTELS MOTES MOTET MOTETS MOTH MOTHER MOTHERS MOTHS MOTIF MOTIFS MOTILE
MOTILES MOTION MOTIONS MOTIVE MOTIVES MOTLEY MOTLEYS MOTLIER MOTOR MOTORED MOTORS MOTS MOTTLE
MOTTLED MOTTLES MOTTO MOTTOES MOUE MOUES MOULD MOUND MOUNDED MOUNDS MOUNT MOUNTED MOUNTER MOUNTS
MOURN MOURNED MOURNER MOURNS MOUSE MOUSED MOUSER MOUSERS MOUSES MOUSIER MOUSING MOUSSE MOUSSED
MOUSSES MOUSY MOUTH MOUTHED MOUTHS MOUTHY MOUTON MOVABLE MOVE MOVED MOVER MOVERS MOVES MOVIE MOVIES
MOVING MOW MOWED MOWER MOWERS MOWING MOWS MOXIE MUCH MUCK MUCKED MUCKIER MUCKING MUCKS MUCKY MUCOUS
MUCUS MUD MUDDIED MUDDIER MUDDIES MUDDILY MUDDLE MUDDLED MUDDLES MUDDY MUDFLAP MUDFLAT MUDPACK
MUDROOM MUESLI MUEZZIN MUFF MUFFED MUFFIN MUFFING MUFFINS MUFFLE MUFFLED MUFFLER MUFFLES MUFFS MUFTI
MUFTIS MUG MUGFUL MUGFULS MUGGED MUGGER MUGGERS MUGGIER MUGGING MUGGINS MUGGLE MUGGLES MUGGY MUGS
MUGSHOT MUGWUMP MUKLUK MUKLUKS MULCH MULCHED MULCHES MULCT MULCTED MULCTS MULE MULES MULISH MULL
MULLAH MULLAHS MULLED MULLEIN MULLET MULLETS MULLING MULLION MULLS MULTI MUM MUMBLE MUMBLED MUMBLER
MUMBLES MUMMER MUMMERS MUMMERY MUMMIES MUMMIFY MUMMY MUMPS MUMS MUNCH MUNCHED MUNCHES MUNDANE
MUNG MUNGED MUNGING MUNGS MURAL MURALS MURDER MURDERS MURK MURKIER MURKILY MURKS MURKY MURMUR
MURMURS MURRAIN MUS MUSCAT MUSCATS MUSCLE MUSCLED MUSCLES MUSCLY MUSE MUSED MUSES MUSETTE MUSEUM
MUSEUMS MUSH MUSHED MUSHER MUSHERS MUSHES MUSHIER MUSHING MUSHY MUSIC MUSICAL MUSICS MUSING MUSINGS
MUSK MUSKEG MUSKEGS MUSKET MUSKETS MUSKIE MUSKIER MUSKIES MUSKOX MUSKRAT MUSKY MUSLIN MUSS MUSSED
MUSSEL MUSSELS MUSSES MUSSIER MUSSING MUSSY MUST MUSTANG MUSTARD MUSTER MUSTERS MUSTIER MUSTILY
MUSTS MUSTY MUTABLE MUTABLY MUTAGEN MUTANT MUTANTS MUTATE MUTATED MUTATES MUTE MUTED MUTELY MUTER
MUTES MUTEST MUTING MUTINY MUTT MUTTER MUTTERS MUTTON MUTTS MUTUAL MUUMUU MUUMUUS MUZAK MUZZILY
MUZZLE MUZZLED MUZZLES MUZZY MY MYNA MYNAS MYOPIA MYOPIC MYRIAD MYRIADS MYRRH MYRTLE MYRTLES MYSELF
MYSTERY MYSTIC MYSTICS MYSTIFY MYTH MYTHIC MYTHS
NAAN NAANS NAB NABBED NABBING NABOB NABOBS NABS NACELLE NACHO NACHOS NACRE NADIR NADIRS NAE NAFF
NAFFER NAFFEST NAG NAGGED NAGGER NAGGERS NAGGING NAGS NAGWARE NAH NAIAD NAIADS NAIF NAIFS NAIL
NAILED NAILING NAILS NAIVE NAIVELY NAIVER NAIVEST NAIVETE NAIVETY NAKED NAKEDLY NAME NAMED NAMELY
NAMES NAMING NANNIES NANNY NANOBOT NAP NAPALM NAPALMS NAPE NAPES NAPHTHA NAPKIN NAPKINS NAPLESS
NAPPED NAPPER NAPPERS NAPPIER NAPPIES NAPPING NAPPY NAPS NARC NARCS NARK NARKY NARRATE NARROW
NARROWS NARWHAL NARY NASAL NASALLY NASALS NASCENT NASTIER NASTILY NASTY NATAL NATCH NATION NATIONS
NATIVE NATIVES NATTER NATTERS NATTIER NATTILY NATTY NATURAL NATURE NATURES NAUGHT NAUGHTS NAUGHTY
NAUSEA NAVAL NAVE NAVEL NAVELS NAVES NAVIES NAVVIES NAVVY NAVY NAY NAYS NEAP NEAPS NEAR NEARBY
NEARED NEARER NEAREST NEARING NEARLY NEARS NEAT NEATEN NEATENS NEATER NEATEST NEATH NEATLY NEBULA
NEBULAE NEBULAR NECK NECKED NECKING NECKS NECKTIE NECTAR NEE NEED NEEDED NEEDFUL NEEDIER NEEDING
NEEDLE NEEDLED NEEDLES NEEDS NEEDY NEG NEGATE NEGATED NEGATES NEGLECT NEIGH NEIGHED NEIGHS NEITHER
NELSON NELSONS NEMESES NEMESIS NEOCON NEOCONS NEON NEONATE NEPHEW NEPHEWS NERD NERDIER NERDS NERDY
NERVE NERVED NERVES NERVIER NERVING NERVOUS NERVY NEST NESTED NESTING NESTLE NESTLED NESTLES NESTS
NET NETBALL NETBOOK NETHER NETS NETTED NETTER NETTERS NETTING NETTLE NETTLED NETTLES NETWORK NEURAL
NEURON NEURONS NEUTER NEUTERS NEUTRAL NEUTRON NEVER NEVI NEVUS NEW NEWBIE NEWBIES NEWBORN NEWEL
NEWELS NEWER NEWEST NEWLINE NEWLY NEWNESS NEWS NEWSBOY NEWSIER NEWSMAN NEWSMEN NEWSY NEWT NEWTON
NEWTONS NEWTS NEXT NEXUS NEXUSES NIACIN NIB NIBBLE NIBBLED NIBBLER NIBBLES NIBS NICE NICELY NICER
NICEST NICETY NICHE NICHES NICK NICKED NICKEL NICKELS NICKER NICKERS NICKING NICKLE NICKLES NICKS
NIECE NIECES NIFF NIFFY NIFTIER NIFTY NIGGARD NIGGLE NIGGLED NIGGLER NIGGLES NIGH NIGHER NIGHEST
NIGHT NIGHTIE NIGHTLY NIGHTS NIL NIMBI NIMBLE NIMBLER NIMBLY NIMBUS NIMBY NIMROD NIMRODS NINE
NINEPIN NINES NINETY NINJA NINJAS NINNIES NINNY NINTH NINTHS NIOBIUM NIP NIPPED NIPPER NIPPERS
NIPPIER NIPPING NIPPLE NIPPLES NIPPY NIPS NIRVANA NISEI NIT NITER NITPICK NITRATE NITRE NITRITE
NITRO NITS NITWIT NITWITS NIX NIXED NIXES NIXING NO NOB NOBBLE NOBBLED NOBBLES NOBLE NOBLER NOBLES
NOBLEST NOBLY NOBODY NOBS NOD NODAL NODDED NODDING NODDLE NODDLES NODDY NODE NODES NODS NODULAR
NODULE NODULES NOEL NOELS NOES NOGGIN NOGGINS NOHOW NOISE NOISED NOISES NOISIER NOISILY NOISING
NOISOME NOISY NOMAD NOMADIC NOMADS NOMINAL NOMINEE NON NONACID NONAGE NONAGES NONCE NONCOM NONCOMS
NONE NONFAT NONFOOD NONPLUS NONSKID NONSLIP NONSTOP NONUSER NONZERO NOODLE NOODLED NOODLES NOOK
NOOKIE NOOKS NOOKY NOON NOONDAY NOOSE NOOSES NOPE NOR NORM NORMAL NORMS NORTH NORTHER NOS NOSE
NOSEBAG NOSED NOSEGAY NOSES NOSH NOSHED NOSHER NOSHERS NOSHES NOSHING NOSIER NOSIEST NOSILY NOSING
NOSTRIL NOSTRUM NOSY NOT NOTABLE NOTABLY NOTARY NOTATE NOTATED NOTATES NOTCH NOTCHED NOTCHES NOTE
NOTED NOTELET NOTEPAD NOTES NOTHING NOTICE NOTICED NOTICES NOTIFY NOTING NOTION NOTIONS NOTWORK
NOUGAT NOUGATS NOUGHT NOUN NOUNS NOURISH NOUS NOVA NOVAE NOVAS NOVEL NOVELLA NOVELS NOVELTY NOVENA
NOVENAS NOVENE NOVICE NOVICES NOW NOWAY NOWAYS NOWHERE NOWISE NOWT NOXIOUS NOZZLE NOZZLES NTH NUANCE
NUANCED NUANCES NUB NUBBIER NUBBIN NUBBINS NUBBY NUBILE NUBS NUCLEAR NUCLEI NUCLEIC NUCLEON NUCLEUS
NUDE NUDER NUDES NUDEST NUDGE NUDGED NUDGES NUDGING NUDISM NUDIST NUDISTS NUDITY NUGGET NUGGETS NUKE
NUKED NUKES NUKING NULL NULLIFY NULLITY NULLS NUMB NUMBED NUMBER NUMBERS NUMBEST NUMBING NUMBLY
NUMBS NUMERAL NUMERIC NUN NUNCIO NUNCIOS NUNNERY NUNS NUPTIAL NURSE NURSED NURSER NURSERS NURSERY
NURSES NURSING NURTURE NUS NUT NUTCASE NUTMEAT NUTMEG NUTMEGS NUTPICK NUTRIA NUTRIAS NUTS NUTTED
NUTTER NUTTERS NUTTIER NUTTING NUTTY NUZZLE NUZZLED NUZZLER NUZZLES NYBBLE NYBBLES NYLON NYLONS
NYMPH NYMPHET NYMPHO NYMPHOS NYMPHS
OAF OAFISH OAFS OAK OAKEN OAKS OAKUM OAR OARED OARING OARLOCK OARS OARSMAN OARSMEN OASES OASIS OAT
OATCAKE OATEN OATH OATHS OATMEAL OATS OBELISK OBESE OBESITY OBEY OBEYED OBEYING OBEYS OBI OBIS OBIT
OBITS OBJECT OBJECTS OBLATE OBLIGE OBLIGED OBLIGES OBLIQUE OBLONG OBLONGS OBLOQUY OBOE OBOES OBOIST
OBOISTS OBSCENE OBSCURE OBSEQUY OBSERVE OBSESS OBTAIN OBTAINS OBTRUDE OBTUSE OBTUSER OBVERSE
OBVIATE OBVIOUS OCARINA OCCLUDE OCCULT OCCUPY OCCUR OCCURS OCEAN OCEANIC OCEANS OCELOT OCELOTS OCH
OCHER OCKER OCKERS OCTAGON OCTAL OCTANE OCTANES OCTAVE OCTAVES OCTAVO OCTAVOS OCTET OCTETS OCTOPUS
OCULAR OCULARS OCULIST ODD ODDBALL ODDER ODDEST ODDITY ODDLY ODDMENT ODDNESS ODDS ODE ODES ODIOUS
ODIUM ODOR ODORED ODOROUS ODORS ODOUR ODOURED ODOURS ODYSSEY OEDIPAL OEUVRE OEUVRES OF OFF OFFAL
OFFBEAT OFFED OFFENCE OFFEND OFFENDS OFFENSE OFFER OFFERED OFFERS OFFHAND OFFICE OFFICER OFFICES
OFFING OFFINGS OFFISH OFFLINE OFFLOAD OFFS OFFSET OFFSETS OFFSIDE OFT OFTEN OFTENER OGLE OGLED OGLER
OGLERS OGLES OGLING OGRE OGREISH OGRES OGRESS OH OHM OHMS OHO OHS OIK OIKS OIL OILCAN OILCANS OILED
OILIER OILIEST OILING OILMAN OILMEN OILS OILSKIN OILY OINK OINKED OINKING OINKS OKAPI OKAPIS OKAY
OKAYING OKAYS OKRA OKRAS OLD OLDEN OLDER OLDEST OLDIE OLDIES OLDISH OLDNESS OLDSTER OLE OLEO OLES
OLIVE OLIVES OMEGA OMEGAS OMELET OMELETS OMEN OMENS OMICRON OMINOUS OMIT OMITS OMITTED OMNIBUS ON
ONCE ONE ONENESS ONEROUS ONES ONESELF ONETIME ONGOING ONION ONIONS ONLINE ONLY ONRUSH ONSET ONSETS
ONSHORE ONSIDE ONSTAGE ONTO ONUS ONUSES ONWARD ONYX ONYXES OODLES OOH OOHED OOHING OOHS OOMPH OOPS
OOZE OOZED OOZES OOZIER OOZIEST OOZING OOZY OPACITY OPAL OPALS OPAQUE OPAQUED OPAQUER OPAQUES OPE
OPED OPEN OPENED OPENER OPENERS OPENEST OPENING OPENLY OPENS OPERA OPERAND OPERAS OPERATE OPES
OPIATE OPIATES OPINE OPINED OPINES OPING OPINING OPINION OPIUM OPOSSUM OPPOSE OPPOSED OPPOSES
OPPRESS OPS OPT OPTED OPTIC OPTICAL OPTICS OPTIMA OPTIMAL OPTIMUM OPTING OPTION OPTIONS OPTS OPULENT
OPUS OPUSES OR ORACLE ORACLES ORAL ORALLY ORALS ORANGE ORANGES ORATE ORATED ORATES ORATING ORATION
ORATOR ORATORS ORATORY ORB ORBIT ORBITAL ORBITED ORBITER
ORBITS ORBS ORC ORCA ORCHARD ORCHID ORCHIDS ORCS
ORDAIN ORDAINS ORDEAL ORDEALS ORDER ORDERED ORDERLY ORDERS ORDINAL ORDURE ORE OREGANO ORES ORGAN
ORGANDY ORGANIC ORGANS ORGANZA ORGASM ORGASMS ORGIES ORGY ORIEL ORIELS ORIENT ORIENTS ORIFICE
ORIGAMI ORIGIN ORIGINS ORIOLE ORIOLES ORISON ORISONS ORMOLU ORNATE ORNERY OROTUND ORPHAN ORPHANS
ORRIS ORRISES ORZO OSIER OSIERS OSMIUM OSMOSIS OSMOTIC OSPREY OSPREYS OSSIFY OSTLER OSTLERS OSTRICH
OTHER OTHERS OTIOSE OTTER OTTERS OTTOMAN OUCH OUGHT OUNCE OUNCES OUR OURS OUST OUSTED OUSTER OUSTERS
OUSTING OUSTS OUT OUTAGE OUTAGES OUTBACK OUTBID OUTBIDS OUTBOX OUTCAST OUTCOME OUTCROP OUTCRY OUTDID
OUTDO OUTDOES OUTDONE OUTDOOR OUTDRAW OUTDREW OUTED OUTER OUTFACE OUTFALL OUTFIT OUTFITS OUTFLOW
OUTFOX OUTGO OUTGOES OUTGREW OUTGROW OUTGUN OUTGUNS OUTHIT OUTHITS OUTING OUTINGS OUTLAID OUTLAST
OUTLAW OUTLAWS OUTLAY OUTLAYS OUTLET OUTLETS OUTLINE OUTLIVE OUTLOOK OUTPACE OUTPLAY OUTPOST OUTPUT
OUTPUTS OUTRACE OUTRAGE OUTRAN OUTRANK OUTRE OUTRUN OUTRUNS OUTS OUTSELL OUTSET OUTSETS OUTSIDE
OUTSIZE OUTSOLD OUTSTAY OUTTA OUTTAKE OUTVOTE OUTWARD OUTWEAR OUTWIT OUTWITH OUTWITS OUTWORE OUTWORK
OUTWORN OUZO OUZOS OVA OVAL OVALS OVARIAN OVARIES OVARY OVATE OVATION OVEN OVENS OVER OVERACT
OVERAGE OVERALL OVERARM OVERATE OVERAWE OVERBID OVERBUY OVERDID OVERDO OVERDUB OVERDUE OVEREAT
OVERFED OVERFLY OVERJOY OVERLAP OVERLAY OVERLIE OVERLY OVERPAY OVERRAN OVERRUN OVERS OVERSAW OVERSEA
OVERSEE OVERT OVERTAX OVERTLY OVERUSE OVIDUCT OVOID OVOIDS OVULAR OVULATE OVULE OVULES OVUM OW OWE
OWED OWES OWING OWL OWLET OWLETS OWLISH OWLS OWN OWNED OWNER OWNERS OWNING OWNS OX OXBLOOD OXBOW
OXBOWS OXCART OXCARTS OXEN OXFORD OXFORDS OXIDANT OXIDE OXIDES OXIDISE OXIDIZE OXTAIL OXTAILS OXYGEN
OXYMORA OYSTER OYSTERS OZONE
PA PABLUM PABULUM PACE PACED PACER PACERS PACES PACEY PACIER PACIEST PACIFIC PACIFY PACING PACK
PACKAGE PACKED PACKER PACKERS PACKET PACKETS PACKING PACKS PACT PACTS PACY PAD PADDED PADDIES
PADDING PADDLE PADDLED PADDLER PADDLES PADDOCK PADDY PADLOCK PADRE PADRES PADS PAEAN PAEANS PAELLA
PAELLAS PAGAN PAGANS PAGE PAGEANT PAGEBOY PAGED PAGER PAGERS PAGES PAGING PAGODA PAGODAS PAH PAID
PAIL PAILFUL PAILS PAIN PAINED PAINFUL PAINING PAINS PAINT PAINTED PAINTER PAINTS PAIR PAIRED
PAIRING PAIRS PAISLEY PAJAMA PAJAMAS PAL PALACE PALACES PALADIN PALATAL PALATE PALATES PALAVER
PALAZZI PALAZZO PALE PALED PALELY PALER PALES PALEST PALETTE PALFREY PALING PALINGS PALISH PALL
PALLED PALLET PALLETS PALLID PALLING PALLOR PALLS PALLY PALM PALMATE PALMED PALMIER PALMING PALMIST
PALMS PALMTOP PALMY PALPATE PALS PALSIED PALSIES PALSY PALTRY PAMPAS PAMPER PAMPERS PAN PANACEA
PANACHE PANAMA PANAMAS PANCAKE PANDA PANDAS PANDER PANDERS PANE PANEL PANELED PANELS PANES PANG
PANGS PANIC PANICKY PANICS PANNED PANNIER PANNING PANOPLY PANS PANSIES PANSY PANT PANTED PANTHER
PANTIE PANTIES PANTING PANTO PANTOS PANTRY PANTS PAP PAPA PAPACY PAPAL PAPAS PAPAYA PAPAYAS PAPER
PAPERED PAPERER PAPERS PAPERY PAPILLA PAPIST PAPISTS PAPOOSE PAPPIES PAPPY PAPRIKA PAPS PAPYRI
PAPYRUS PAR PARA PARABLE PARADE PARADED PARADER PARADES PARADOX PARAGON PARAPET PARAS PARASOL
PARBOIL PARCEL PARCELS PARCH PARCHED PARCHES PARDNER PARDON PARDONS PARE PARED PARENT PARENTS PARER
PARERS PARES PARESES PARESIS PARFAIT PARIAH PARIAHS PARING PARINGS PARISH PARITY PARK PARKA PARKAS
PARKED PARKING PARKS PARKWAY PARKY PARLAY PARLAYS PARLEY PARLEYS PARLOR PARLORS PARLOUR PARLOUS
PARODY PAROLE PAROLED PAROLEE PAROLES PARQUET PARRED PARRIED PARRIES PARRING PARROT PARROTS PARRY
PARS PARSE PARSEC PARSECS PARSED PARSER PARSES PARSING PARSLEY PARSNIP PARSON PARSONS PART PARTAKE
PARTED PARTIAL PARTIED PARTIES PARTING PARTLY PARTNER PARTOOK PARTS PARTWAY PARTY PARVENU PAS PASCAL
PASCALS PASCHAL PASHA PASHAS PASS PASSAGE PASSE PASSED PASSEL PASSELS PASSER PASSERS PASSES PASSIM
PASSING PASSION PASSIVE PASSKEY PAST PASTA PASTAS PASTE PASTED PASTEL PASTELS PASTERN PASTES PASTIE
PASTIER PASTIES PASTIME PASTING PASTOR PASTORS PASTRY PASTS PASTURE PASTY PAT PATCH PATCHED PATCHES
PATCHY PATE PATELLA PATENT PATENTS PATES PATH PATHOS PATHS PATHWAY PATIENT PATINA PATINAS PATINE
PATIO PATIOS PATOIS PATRIOT PATROL PATROLS PATRON PATRONS PATROON PATS PATSIES PATSY PATTED PATTER
PATTERN PATTERS PATTIES PATTING PATTY PAUCITY PAUNCH PAUNCHY PAUPER PAUPERS PAUSE PAUSED PAUSES
PAUSING PAVE PAVED PAVES PAVING PAVINGS PAVLOVA PAW PAWED PAWING PAWL PAWLS PAWN PAWNED PAWNING
PAWNS PAWPAW PAWPAWS PAWS PAY PAYABLE PAYBACK PAYDAY PAYDAYS PAYED PAYEE PAYEES PAYER PAYERS PAYING
PAYLOAD PAYMENT PAYOFF PAYOFFS PAYOLA PAYOUT PAYOUTS PAYROLL PAYS PAYSLIP PAYWALL PAYWARE PEA PEACE
PEACES PEACH PEACHES PEACHY PEACOCK PEAFOWL PEAHEN PEAHENS PEAK PEAKED PEAKING PEAKS PEAKY PEAL
PEALED PEALING PEALS PEANUT PEANUTS PEAR PEARL PEARLED PEARLS PEARLY PEARS PEAS PEASANT PEAT PEATIER
PEATY PEBBLE PEBBLED PEBBLES PEBBLY PECAN PECANS PECCARY PECK PECKED PECKER PECKERS PECKING PECKISH
PECKS PECS PECTIC PECTIN PEDAL PEDALED PEDALO PEDALOS PEDALS PEDANT PEDANTS PEDDLE PEDDLED PEDDLER
PEDDLES PEDICAB PEE PEED PEEING PEEK PEEKED PEEKING PEEKS PEEL PEELED PEELER PEELERS PEELING PEELS
PEEN PEENS PEEP PEEPBO PEEPED PEEPER PEEPERS PEEPING PEEPS PEER PEERAGE PEERED PEERESS PEERING PEERS
PEES PEEVE PEEVED PEEVES PEEVING PEEVISH PEEWEE PEEWEES PEEWIT PEEWITS PEG PEGGED PEGGING PEGS PEKE
PEKES PEKOE PELAGIC PELF PELICAN PELLET PELLETS PELMET PELMETS PELT PELTED PELTING PELTS PELVIC
PELVIS PEN PENAL PENALTY PENANCE PENCE PENCIL PENCILS PEND PENDANT PENDED PENDENT PENDING PENDS
PENGUIN PENILE PENMAN PENMEN PENNANT PENNED PENNIES PENNING PENNON PENNONS PENNY PENS
PENSION PENSIVE PENT PENUCHE PENURY PEON PEONAGE PEONIES PEONS PEONY PEOPLE PEOPLED PEOPLES PEP
PEPPED PEPPER PEPPERS PEPPERY PEPPIER PEPPING PEPPY PEPS PEPSIN PEPTIC PEPTICS PEPTIDE PER PERCALE
PERCENT PERCH PERCHED PERCHES PERFECT PERFIDY PERFORM PERFUME PERGOLA PERHAPS PERIGEE PERIL PERILED
PERILS PERINEA PERIOD PERIODS PERISH PERIWIG PERJURE PERJURY PERK PERKED PERKIER PERKILY PERKING
PERKS PERKY PERM PERMED PERMING PERMIT PERMITS PERMS PERMUTE PERPLEX PERSIST PERSON PERSONA PERSONS
PERSPEX PERT PERTAIN PERTER PERTEST PERTLY PERTURB PERUKE PERUKES PERUSAL PERUSE PERUSED PERUSES
PERV PERVADE PERVERT PERVS PESETA PESETAS PESKIER PESKILY PESKY PESO PESOS PESSARY PEST PESTER
PESTERS PESTLE PESTLED PESTLES PESTO PESTS PET PETAL PETALED PETALS PETARD PETARDS PETCOCK PETER
PETERED PETERS PETIOLE PETITE PETITES PETREL PETRELS PETRIFY PETROL PETS PETTED PETTIER PETTILY
PETTING PETTISH PETTY PETUNIA PEW PEWEE PEWEES PEWIT PEWITS PEWS PEWTER PEWTERS PEYOTE PFENNIG
PHAETON PHAGE PHAGES PHALANX PHALLI PHALLIC PHALLUS PHANTOM PHARAOH PHARYNX PHASE PHASED PHASES
PHASING PHAT PHENOL PHENOM PHENOMS PHEW PHI PHIAL PHIALS PHILTER PHILTRE PHIS PHISH PHISHED PHISHER
PHLEGM PHLOEM PHLOX PHOBIA PHOBIAS PHOBIC PHOBICS PHOEBE PHOEBES PHOENIX PHONE PHONED PHONEME PHONES
PHONIC PHONICS PHONIED PHONIER PHONIES PHONING PHONY PHOOEY PHOTO PHOTOED PHOTON PHOTONS PHOTOS
PHRASAL PHRASE PHRASED PHRASES PHYLA PHYLUM PHYSIC PHYSICS PHYSIO PHYSIOS PI PIANIST PIANO PIANOLA
PIANOS PIASTER PIASTRE PIAZZA PIAZZAS PIBROCH PIC PICA PICADOR PICANTE PICCOLO PICK PICKAX PICKED
PICKER PICKERS PICKET PICKETS PICKIER PICKING PICKLE PICKLED PICKLES PICKS PICKUP PICKUPS PICKY
PICNIC PICNICS PICOT PICOTS PICS PICTURE PIDDLE PIDDLED PIDDLES PIDDLY PIDGIN PIDGINS PIE PIEBALD
PIECE PIECED PIECES PIECING PIED PIEING PIER PIERCE PIERCED PIERCES PIERS PIES PIETY PIFFLE PIG
PIGEON PIGEONS PIGGED PIGGERY PIGGIER PIGGIES PIGGING PIGGISH PIGGY PIGLET PIGLETS PIGMENT PIGPEN
PIGPENS PIGS PIGSKIN PIGSTY PIGTAIL PIING PIKE PIKED PIKER PIKERS PIKES PIKING PILAF PILAFS PILE
PILED PILES PILEUP PILEUPS PILFER PILFERS PILGRIM PILING PILINGS PILL PILLAGE PILLAR PILLARS PILLBOX
PILLED PILLING PILLION PILLOCK PILLORY PILLOW PILLOWS PILLS PILOT PILOTED PILOTS PIMENTO PIMP PIMPED
PIMPING PIMPLE PIMPLED PIMPLES PIMPLY PIMPS PIN PINATA PINATAS PINBALL PINCER PINCERS PINCH PINCHED
PINCHES PINE PINED PINES PINEY PING PINGED PINGING PINGS PINHEAD PINHOLE PINIER PINIEST PINING
PINION PINIONS PINK PINKED PINKER PINKEST PINKEYE PINKIE PINKIES PINKING PINKISH PINKO PINKOS PINKS
PINKY PINNATE PINNED PINNIES PINNING PINNY PINON PINONS PINS PINT PINTO PINTOS PINTS PINUP PINUPS
PINYIN PINYON PINYONS PIONEER PIOUS PIOUSLY PIP PIPE PIPED PIPER PIPERS PIPES PIPETTE PIPING PIPIT
PIPITS PIPPED PIPPIN PIPPING PIPPINS PIPS PIQUANT PIQUE PIQUED PIQUES PIQUING PIRACY PIRANHA PIRATE
PIRATED PIRATES PIROGI PIS PISMIRE PISSOIR PISTE PISTES
PISTIL PISTILS PISTOL PISTOLS PISTON PISTONS PIT PITA PITAPAT PITAS PITCH PITCHED PITCHER PITCHES
PITEOUS PITFALL PITH PITHEAD PITHIER PITHILY PITHY PITIED PITIES PITIFUL PITON PITONS PITS PITTA
PITTAS PITTED PITTING PITY PITYING PIVOT PIVOTAL PIVOTED PIVOTS PIX PIXEL PIXELS PIXIE PIXIES PIZZA
PIZZAS PIZZAZZ PLACARD PLACATE PLACE PLACEBO PLACED PLACER PLACERS PLACES PLACID PLACING PLACKET
PLAGUE PLAGUED PLAGUES PLAICE PLAID PLAIDS PLAIN PLAINER PLAINLY PLAINS PLAINT PLAINTS PLAIT PLAITED
PLAITS PLAN PLANAR PLANE PLANED PLANER PLANERS PLANES PLANET PLANETS PLANING PLANK PLANKED PLANKS
PLANNED PLANNER PLANS PLANT PLANTAR PLANTED PLANTER PLANTS PLAQUE PLAQUES PLASH PLASHED PLASHES
PLASMA PLASTER PLASTIC PLAT PLATE PLATEAU PLATED PLATEN PLATENS PLATES PLATING PLATOON PLATS PLATTED
PLATTER PLATY PLATYS PLAUDIT PLAY PLAYACT PLAYBOY PLAYED PLAYER PLAYERS PLAYFUL PLAYING PLAYOFF
PLAYPEN PLAYS PLAZA PLAZAS PLEA PLEAD PLEADED PLEADER PLEADS PLEAS PLEASE PLEASED PLEASES PLEAT
PLEATED PLEATS PLEB PLEBBY PLEBE PLEBES PLEBS PLECTRA PLEDGE PLEDGED PLEDGES PLENARY PLENTY PLENUM
PLENUMS PLEURA PLEURAE PLEXUS PLIABLE PLIANCY PLIANT PLIED PLIERS PLIES PLIGHT PLIGHTS PLINTH
PLINTHS PLOD PLODDED PLODDER PLODS PLONK PLONKED PLONKER PLONKS PLOP PLOPPED PLOPS PLOSIVE PLOT
PLOTS PLOTTED PLOTTER PLOUGH PLOUGHS PLOVER PLOVERS PLOW PLOWED PLOWING PLOWMAN PLOWMEN PLOWS PLOY
PLOYS PLUCK PLUCKED PLUCKS PLUCKY PLUG PLUGGED PLUGIN PLUGINS PLUGS PLUM PLUMAGE PLUMB PLUMBED
PLUMBER PLUMBS PLUME PLUMED PLUMES PLUMIER PLUMING PLUMMER PLUMMET PLUMMY PLUMP PLUMPED PLUMPER
PLUMPLY PLUMPS PLUMS PLUMY PLUNDER PLUNGE PLUNGED PLUNGER PLUNGES PLUNK PLUNKED PLUNKS PLURAL
PLURALS PLUS PLUSES PLUSH PLUSHER PLUSHLY PLUSHY PLUVIAL PLY PLYING PLYWOOD POACH POACHED POACHER
POACHES POCK POCKED POCKET POCKETS POCKING POCKS POD PODCAST PODDED PODDING PODIUM PODIUMS PODS POEM
POEMS POESY POET POETESS POETIC POETICS POETRY POETS POGROM POGROMS POI POINT POINTED POINTER POINTS
POINTY POISE POISED POISES POISING POISON POISONS POKE POKED POKER POKERS POKES POKEY POKEYS POKIER
POKIEST POKING POKY POL POLAR POLE POLEAXE POLECAT POLED POLEMIC POLES POLICE POLICED POLICES POLICY
POLING POLIO POLIOS POLISH POLITE POLITER POLITIC POLITY POLKA POLKAED POLKAS POLL POLLACK POLLARD
POLLED POLLEN POLLING POLLS POLLUTE POLO POLS POLY POLYGON POLYMER POLYP POLYPS POLYS POM POMADE
POMADED POMADES POMMEL POMMELS POMMIES POMMY POMP POMPANO POMPOM POMPOMS POMPOUS POMS PONCE PONCED
PONCES PONCHO PONCHOS PONCING PONCY POND PONDER PONDERS PONDS PONE PONES PONG PONGED PONGEE PONGING
PONGS PONIARD PONIED PONIES PONTIFF PONTOON PONY PONYING POO POOCH POOCHED POOCHES POODLE POODLES
POOED POOH POOHED POOHING POOHS POOING POOL POOLED POOLING POOLS POOP POOPED POOPING
POOPS POOR POORBOY POORER POOREST POORLY POOS POP POPCORN POPE POPES POPGUN POPGUNS POPLAR POPLARS
POPLIN POPOVER POPPA POPPAS POPPED POPPER POPPERS POPPET POPPETS POPPIES POPPING POPPY POPS POPULAR
PORCH PORCHES PORCINE PORE PORED PORES PORGIES PORGY PORING PORK PORKER PORKERS PORKIER PORKIES
PORKY POROUS PORT PORTAGE PORTAL PORTALS PORTED PORTEND PORTENT PORTER PORTERS PORTICO
PORTING PORTION PORTLY PORTRAY PORTS POSE POSED POSER POSERS POSES POSEUR POSEURS POSH POSHER
POSHEST POSIES POSING POSIT POSITED POSITS POSS POSSE POSSES POSSESS POSSUM POSSUMS POST POSTAGE
POSTAL POSTBAG POSTBOX POSTDOC POSTED POSTER POSTERS POSTIE POSTIES POSTING POSTMAN POSTMEN POSTS
POSTURE POSTWAR POSY POT POTABLE POTASH POTATO POTENCY POTENT POTFUL POTFULS POTHEAD POTHER POTHERB
POTHERS POTHOLE POTHOOK POTION POTIONS POTLUCK POTPIE POTPIES POTS POTSHOT POTTAGE POTTED POTTER
POTTERS POTTERY POTTIER POTTIES POTTING POTTY POUCH POUCHED POUCHES POUF POUFFE POUFFES POUFS
POULTRY POUNCE POUNCED POUNCES POUND POUNDED POUNDS POUR POURED POURING POURS POUT POUTED POUTER
POUTERS POUTING POUTS POVERTY POW POWDER POWDERS POWDERY POWER POWERED POWERS POWWOW POWWOWS POX
POXES PRAETOR PRAIRIE PRAISE PRAISED PRAISES PRALINE PRAM PRAMS PRANCE PRANCED PRANCER PRANCES PRANG
PRANGED PRANGS PRANK PRANKS PRAT PRATE PRATED PRATER PRATERS PRATES PRATING PRATS PRATTLE PRAWN
PRAWNED PRAWNS PRAY PRAYED PRAYER PRAYERS PRAYING PRAYS PREACH PREACHY PRECAST PRECEDE PRECEPT
PRECIS PRECISE PRECOOK PREDATE PREDAWN PREDICT PREEMIE PREEMPT PREEN PREENED PREENS PREFAB PREFABS
PREFACE PREFECT PREFER PREFERS PREFIX PREFORM PREGAME PREHEAT PRELACY PRELATE PRELIM PRELIMS PRELUDE
PREMED PREMEDS PREMIER PREMISE PREMIUM PREMIX PRENUP PRENUPS PREP PREPAID PREPARE PREPAY PREPAYS
PREPPED PREPPY PREPS PREPUCE PREQUEL PRESAGE PRESENT PRESET PRESETS PRESIDE PRESORT PRESS PRESSED
PRESSER PRESSES PRESSIE PRESTO PRESTOS PRESUME PRETAX PRETEEN PRETEND PRETERM PRETEST PRETEXT PRETTY
PRETZEL PREVAIL PREVENT PREVIEW PREWAR PREY PREYED PREYING PREYS PREZZIE PRIAPIC PRICE PRICED PRICES
PRICEY PRICIER PRICING PRICKED PRICKER PRICKLE PRICKLY PRIDE PRIDED PRIDES PRIDING
PRIED PRIER PRIERS PRIES PRIEST PRIESTS PRIG PRIGS PRIM PRIMACY PRIMAL PRIMARY PRIMATE PRIME PRIMED
PRIMER PRIMERS PRIMES PRIMING PRIMLY PRIMMER PRIMP PRIMPED PRIMPS PRIMULA PRINCE PRINCES PRINT
PRINTED PRINTER PRINTS PRION PRIONS PRIOR PRIORS PRIORY PRISE PRISED PRISES PRISM PRISMS PRISON
PRISONS PRISSY PRITHEE PRIVACY PRIVATE PRIVET PRIVETS PRIVIER PRIVIES PRIVILY PRIVY PRIZE PRIZED
PRIZES PRIZING PRO PROB PROBATE PROBE PROBED PROBES PROBING PROBITY PROBLEM PROCEED PROCESS PROCTOR
PROCURE PROD PRODDED PRODIGY PRODS PRODUCE PRODUCT PROF PROFANE PROFESS PROFFER PROFILE PROFIT
PROFITS PROFS PROFUSE PROGENY PROGRAM PROJECT PROLE PROLES PROLIX PROLONG PROM PROMISE PROMO PROMOS
PROMOTE PROMPT PROMPTS PROMS PRONE PRONG PRONGED PRONGS PRONOUN PRONTO PROOF PROOFED PROOFS PROP
PROPANE PROPEL PROPELS PROPER PROPHET PROPOSE PROPPED PROPS PRORATE PROS PROSAIC PROSE PROSIER
PROSODY PROSPER PROSY PROTEAN PROTECT PROTEGE PROTEIN PROTEST PROTON PROTONS PROUD PROUDER PROUDLY
PROVE PROVED PROVEN PROVERB PROVES PROVIDE PROVING PROVISO PROVOKE PROVOST PROW PROWESS PROWL
PROWLED PROWLER PROWLS PROWS PROXIES PROXY PRUDE PRUDENT PRUDERY PRUDES PRUDISH PRUNE PRUNED PRUNER
PRUNERS PRUNES PRUNING PRY PRYING PSALM PSALMS PSEUD PSEUDO PSEUDOS PSEUDS PSEUDY PSHAW PSHAWS PSI
PSIS PSST PSYCH PSYCHE PSYCHED PSYCHES PSYCHIC PSYCHO PSYCHOS PSYCHS PUB PUBERTY PUBES PUBIC PUBIS
PUBLIC PUBLISH PUBS PUCE PUCK PUCKER PUCKERS PUCKISH PUCKS PUD PUDDING PUDDLE PUDDLED PUDDLES
PUDENDA PUDGIER PUDGY PUDS PUEBLO PUEBLOS PUERILE PUFF PUFFED PUFFER PUFFERS PUFFIER PUFFIN PUFFING
PUFFINS PUFFS PUFFY PUG PUGS PUKE PUKED PUKES PUKING PUKKA PULE PULED PULES PULING PULL PULLED
PULLER PULLERS PULLET PULLETS PULLEY PULLEYS PULLING PULLOUT PULLS PULP PULPED PULPIER PULPING
PULPIT PULPITS PULPS PULPY PULSAR PULSARS PULSATE PULSE PULSED PULSES PULSING PUMA PUMAS PUMICE
PUMICES PUMMEL PUMMELS PUMP PUMPED PUMPER PUMPERS PUMPING PUMPKIN PUMPS PUN PUNCH PUNCHED PUNCHER
PUNCHES PUNCHY PUNDIT PUNDITS PUNGENT PUNIER PUNIEST PUNISH PUNK PUNKER PUNKEST PUNKS PUNNED PUNNET
PUNNETS PUNNING PUNS PUNSTER PUNT PUNTED PUNTER PUNTERS PUNTING PUNTS PUNY PUP PUPA PUPAE PUPAL
PUPATE PUPATED PUPATES PUPIL PUPILS PUPPED PUPPET PUPPETS PUPPIES PUPPING PUPPY PUPS PURDAH PURE
PUREE PUREED PUREES PURELY PURER PUREST PURGE PURGED PURGER PURGERS PURGES PURGING PURIFY PURINE
PURINES PURISM PURIST PURISTS PURITAN PURITY PURL PURLED PURLIEU PURLING PURLOIN PURLS PURPLE
PURPLER PURPLES PURPORT PURPOSE PURR PURRED PURRING PURRS PURSE PURSED PURSER PURSERS PURSES PURSING
PURSUE PURSUED PURSUER PURSUES PURSUIT PURVEY PURVEYS PURVIEW PUS PUSH PUSHED PUSHER PUSHERS PUSHES
PUSHIER PUSHILY PUSHING PUSHPIN PUSHY PUSS PUSSES PUSSIER PUSTULE PUT PUTOUT PUTOUTS
PUTREFY PUTRID PUTS PUTSCH PUTT PUTTED PUTTEE PUTTEES PUTTER PUTTERS PUTTIED PUTTIES PUTTING PUTTS
PUTTY PUTZ PUTZES PUZZLE PUZZLED PUZZLER PUZZLES
PWNED PWNING PYGMIES PYGMY PYJAMAS PYLON PYLONS PYLORI
PYLORIC PYLORUS PYRAMID PYRE PYRES PYRITE PYRITES PYTHON PYTHONS PYX PYXES PZAZZ
QUA QUACK QUACKED QUACKS QUAD QUADS QUAFF QUAFFED QUAFFS QUAHOG QUAHOGS QUAIL QUAILED QUAILS QUAINT
QUAKE QUAKED QUAKES QUAKING QUAKY QUALIFY QUALITY QUALM QUALMS QUANGO QUANGOS QUANTA QUANTUM QUARK
QUARKS QUARREL QUARRY QUART QUARTER QUARTET QUARTO QUARTOS QUARTS QUARTZ QUASAR QUASARS QUASH
QUASHED QUASHES QUASI QUAVER QUAVERS QUAVERY QUAY QUAYS QUEASY QUEEN QUEENED QUEENLY QUEENS QUEER
QUEERED QUEERER QUEERLY QUEERS QUELL QUELLED QUELLS QUENCH QUERIED QUERIES QUERY QUEST QUESTED
QUESTS QUEUE QUEUED QUEUES QUEUING QUIBBLE QUICHE QUICHES QUICK QUICKEN QUICKER QUICKIE QUICKLY QUID
QUIDS QUIET QUIETED QUIETEN QUIETER QUIETLY QUIETS QUIETUS QUIFF QUIFFS QUILL QUILLS QUILT QUILTED
QUILTER QUILTS QUIN QUINCE QUINCES QUINE QUINES QUININE QUINS QUINSY QUINT QUINTET QUINTS QUIP
QUIPPED QUIPS QUIRE QUIRES QUIRK QUIRKED QUIRKS QUIRKY QUIRT QUIRTS QUIT QUITE QUITS QUITTER QUIVER
QUIVERS QUIVERY QUIZ QUIZZED QUIZZER QUIZZES QUOIN QUOINS QUOIT QUOITED QUOITS QUONDAM QUORATE
QUORUM QUORUMS QUOTA QUOTAS QUOTE QUOTED QUOTES QUOTH QUOTING QWERTY
RABBET RABBETS RABBI RABBIS RABBIT RABBITS RABBLE RABBLES RABID RABIDLY RABIES RACCOON RACE RACED
RACEME RACEMES RACER RACERS RACES RACEWAY RACIAL RACIER RACIEST RACILY RACING RACISM RACIST RACISTS
RACK RACKED RACKET RACKETS RACKING RACKS RACY RAD RADAR RADARS RADDLED RADIAL RADIALS RADIANT
RADIATE RADICAL RADII RADIO RADIOED RADIOS RADISH RADIUM RADIUS RADON RADS RAFFIA RAFFISH RAFFLE
RAFFLED RAFFLES RAFT RAFTED RAFTER RAFTERS RAFTING RAFTS RAG RAGA RAGAS RAGBAG RAGE RAGED RAGES
RAGGA RAGGED RAGGEDY RAGGING RAGING RAGLAN RAGLANS RAGOUT RAGOUTS RAGS RAGTAG RAGTAGS RAGTIME
RAGWEED RAGWORT RAH RAID RAIDED RAIDER RAIDERS RAIDING RAIDS RAIL RAILED RAILING RAILS RAILWAY
RAIMENT RAIN RAINBOW RAINED RAINIER RAINING RAINS RAINY RAISE RAISED RAISER RAISERS RAISES RAISIN
RAISING RAISINS RAJAH RAJAHS RAKE RAKED RAKES RAKING RAKISH RALLIED RALLIES RALLY RAM RAMBLE RAMBLED
RAMBLER RAMBLES RAMEKIN RAMEN RAMIE RAMIFY RAMJET RAMJETS RAMMED RAMMING RAMP RAMPAGE RAMPANT
RAMPART RAMPS RAMROD RAMRODS RAMS RAN RANCH RANCHED RANCHER RANCHES RANCID RANCOR RANCOUR RAND
RANDIER RANDOM RANDOMS RANDY RANEE RANEES RANG RANGE RANGED RANGER RANGERS RANGES RANGIER RANGING
RANGY RANK RANKED RANKER RANKEST RANKING RANKLE RANKLED RANKLES RANKLY RANKS RANSACK RANSOM RANSOMS
RANT RANTED RANTER RANTERS RANTING RANTS RAP RAPID RAPIDER RAPIDLY RAPIDS RAPIER RAPIERS RAPINE
RAPPED RAPPEL RAPPELS RAPPER RAPPERS RAPPING RAPPORT RAPS RAPT RAPTLY RAPTOR RAPTORS RAPTURE RARE
RAREBIT RARED RAREFY RARELY RARER RARES RAREST RARING RARITY RASCAL RASCALS RASH RASHER RASHERS
RASHES RASHEST RASHLY RASP RASPED RASPIER RASPING RASPS RASPY RASTER RAT RATBAG RATBAGS RATCHET RATE
RATED RATER RATERS RATES RATHER RATIFY RATING RATINGS RATIO RATION RATIONS RATIOS RATLIKE RATLINE
RATS RATTAN RATTANS RATTED RATTER RATTERS RATTIER RATTING RATTLE RATTLED RATTLER RATTLES RATTLY
RATTRAP RATTY RAUCOUS RAUNCHY RAVAGE RAVAGED RAVAGER RAVAGES RAVE RAVED RAVEL RAVELED RAVELS RAVEN
RAVENED RAVENS RAVER RAVERS RAVES RAVINE RAVINES RAVING RAVINGS RAVIOLI RAVISH RAW RAWER RAWEST
RAWHIDE RAWNESS RAY RAYON RAYS RAZE RAZED RAZES RAZING RAZOR RAZORS RAZZ RAZZED RAZZES RAZZING REACH
REACHED REACHES REACT REACTED REACTOR REACTS READ READER READERS READIED READIER READIES READILY
READING READMIT READOPT READOUT READS READY REAGENT REAL REALER REALEST REALIGN REALISE REALISM
REALIST REALITY REALIZE REALLY REALM REALMS REALS REALTY REAM REAMED REAMER REAMERS REAMING REAMS
REAP REAPED REAPER REAPERS REAPING REAPPLY REAPS REAR REARED REARING REARM REARMED REARMS REARS
REASON REASONS REBATE REBATED REBATES REBEL REBELS REBID REBIDS REBIND REBINDS REBIRTH REBOIL
REBOILS REBOOT REBOOTS REBORN REBOUND REBUFF REBUFFS REBUILD REBUILT REBUKE REBUKED REBUKES REBURY
REBUS REBUSES REBUT REBUTS REC RECALL RECALLS RECANT RECANTS RECAP RECAPS RECAST RECASTS RECCE
RECCES RECEDE RECEDED RECEDES RECEIPT RECEIVE RECENT RECESS RECHECK RECIPE RECIPES RECITAL RECITE
RECITED RECITER RECITES RECKON RECKONS RECLAIM RECLINE RECLUSE RECOIL RECOILS RECOLOR RECON RECONS
RECOOK RECOOKS RECOPY RECORD RECORDS RECOUNT RECOUP RECOUPS RECOVER RECROSS RECRUIT RECTAL RECTIFY
RECTO RECTOR RECTORS RECTORY RECTOS RECTUM RECTUMS RECUR RECURS RECYCLE RED REDACT REDACTS REDBIRD
REDCAP REDCAPS REDCOAT REDDEN REDDENS REDDER REDDEST REDDISH REDEEM REDEEMS REDHEAD REDIAL REDIALS
REDID REDNECK REDNESS REDO REDOES REDOING REDONE REDOUBT REDOUND REDRAFT REDRAW REDRAWN REDRAWS
REDRESS REDREW REDS REDUCE REDUCED REDUCER REDUCES REDWOOD REDYE REDYED REDYES REECHO REED REEDIER
REEDIT REEDITS REEDS REEDY REEF REEFED REEFER REEFERS REEFING REEFS REEK REEKED REEKING REEKS REEL
REELECT REELED REELING REELS REENACT REENTER REENTRY REEQUIP REEVE REEVES REEVING REF REFACE REFACED
REFACES REFER REFEREE REFERS REFFED REFFING REFILE REFILED REFILES REFILL REFILLS REFINE REFINED
REFINER REFINES REFIT REFITS REFLATE REFLECT REFLEX REFOCUS REFOLD REFOLDS REFORGE REFORM REFORMS
REFRACT REFRAIN REFRESH REFROZE REFS REFUEL REFUELS REFUGE REFUGEE REFUGES REFUND REFUNDS REFUSAL
REFUSE REFUSED REFUSES REFUTE REFUTED REFUTER REFUTES REG REGAIN REGAINS REGAL REGALE REGALED
REGALES REGALIA REGALLY REGARD REGARDS REGATTA REGENCY REGENT REGENTS REGEX REGEXP REGEXPS REGGAE
REGIME REGIMEN REGIMES REGION REGIONS REGNANT REGRADE REGRESS REGRET REGRETS REGREW REGRIND REGROUP
REGROW REGROWN REGROWS REGULAR REHAB REHABS REHANG REHANGS REHASH REHEAR REHEARD REHEARS REHEAT
REHEATS REHIRE REHIRED REHIRES REHOUSE REHUNG REIGN REIGNED REIGNS REIN REINED REINING REINS REISSUE
REJECT REJECTS REJIG REJIGS REJOICE REJOIN REJOINS REJUDGE RELABEL RELAID RELAPSE RELATE RELATED
RELATER RELATES RELAX RELAXED RELAXER RELAXES RELAY RELAYED RELAYS RELEARN RELEASE RELENT RELENTS
RELIANT RELIC RELICS RELIED RELIEF RELIEFS RELIES RELIEVE RELIGHT RELINE RELINED RELINES RELISH
RELIST RELISTS RELIVE RELIVED RELIVES RELOAD RELOADS RELY RELYING REM REMADE REMAIN REMAINS REMAKE
REMAKES REMAND REMANDS REMAP REMAPS REMARK REMARKS REMARRY REMATCH REMEDY REMELT REMELTS REMIND
REMINDS REMISS REMIT REMITS REMIX REMIXED REMIXES REMNANT REMODEL REMOLD REMOLDS REMORSE REMOTE
REMOTER REMOTES REMOUNT REMOVAL REMOVE REMOVED REMOVER REMOVES REMS RENAL RENAME RENAMED RENAMES
REND RENDER RENDERS RENDING RENDS RENEGE RENEGED RENEGER RENEGES RENEW RENEWAL RENEWED RENEWS RENNET
RENNIN RENOWN RENT RENTAL RENTALS RENTED RENTER RENTERS RENTING RENTS REOCCUR REOPEN REOPENS REORDER
REORG REORGED REORGS REP REPACK REPACKS REPAID REPAINT REPAIR REPAIRS REPAST REPASTS REPAVE REPAVED
REPAVES REPAY REPAYS REPEAL REPEALS REPEAT REPEATS REPEL REPELS REPENT REPENTS REPINE REPINED
REPINES REPLACE REPLANT REPLAY REPLAYS REPLETE REPLICA REPLIED REPLIES REPLY REPORT REPORTS REPOSE
REPOSED REPOSES REPRESS REPRICE REPRINT REPRISE REPROOF REPROVE REPS REPTILE REPULSE REPUTE REPUTED
REPUTES REQUEST REQUIEM REQUIRE REQUITE RERAN REREAD REREADS REROUTE RERUN RERUNS RES RESALE RESALES
RESAT RESCIND RESCUE RESCUED RESCUER RESCUES RESEAL RESEALS RESEED RESEEDS RESELL RESELLS RESEND
RESENT RESENTS RESERVE RESET RESETS RESEW RESEWED RESEWN RESEWS RESHAPE RESHIP RESHIPS RESIDE
RESIDED RESIDES RESIDUA RESIDUE RESIGN RESIGNS RESIN RESINS RESIST RESISTS RESIT RESITS RESOLD
RESOLE RESOLED RESOLES RESOLVE RESORT RESORTS RESOUND RESOW RESOWED RESOWN RESOWS RESPECT RESPELL
RESPIRE RESPITE RESPOND RESPRAY REST RESTAFF RESTART RESTATE RESTED RESTFUL RESTING RESTIVE RESTOCK
RESTORE RESTS RESTUDY RESTYLE RESULT RESULTS RESUME RESUMED RESUMES RETAIL RETAILS RETAIN RETAINS
RETAKE RETAKEN RETAKES RETCH RETCHED RETCHES RETEACH RETELL RETELLS RETEST RETESTS RETHINK RETIE
RETIED RETIES RETINA RETINAL RETINAS RETINUE RETIRE RETIRED RETIREE RETIRES RETOLD RETOOK RETOOL
RETOOLS RETORT RETORTS RETOUCH RETRACE RETRACT RETRAIN RETREAD RETREAT RETRIAL RETRIED RETRIES RETRO
RETROD RETROS RETRY RETSINA RETURN RETURNS RETYING RETYPE RETYPED RETYPES REUNIFY REUNION REUNITE
REUSE REUSED REUSES REUSING REV REVALUE REVAMP REVAMPS REVEAL REVEALS REVEL REVELED REVELER REVELRY
REVELS REVENGE REVENUE REVERB REVERE REVERED REVERES REVERIE REVERS REVERSE REVERT REVERTS REVIEW
REVIEWS REVILE REVILED REVILER REVILES REVISE REVISED REVISER REVISES REVISIT REVIVAL REVIVE REVIVED
REVIVES REVOKE REVOKED REVOKES REVOLT REVOLTS REVOLVE REVS REVUE REVUES REVVED REVVING REWARD
REWARDS REWARM REWARMS REWASH REWEAVE REWED REWEDS REWEIGH REWIND REWINDS REWIRE REWIRED REWIRES
REWORD REWORDS REWORK REWORKS REWOUND REWOVE REWOVEN REWRITE REWROTE REZONE REZONED REZONES RHEA
RHEAS RHENIUM RHESUS RHEUM RHEUMY RHINO RHINOS RHIZOME RHO RHODIUM RHOMBUS RHOS RHUBARB RHYME RHYMED
RHYMER RHYMERS RHYMES RHYMING RHYTHM RHYTHMS RIAL RIALS RIB RIBALD RIBBED RIBBER RIBBERS RIBBING
RIBBON RIBBONS RIBS RICE RICED RICER RICERS RICES RICH RICHER RICHES RICHEST RICHLY RICING RICK
RICKED RICKETS RICKETY RICKING RICKS RICOTTA RID RIDDEN RIDDING RIDDLE RIDDLED RIDDLES RIDE RIDER
RIDERS RIDES RIDGE RIDGED RIDGES RIDGING RIDGY RIDING RIDS RIFE RIFER RIFEST RIFF RIFFED RIFFING
RIFFLE RIFFLED RIFFLES RIFFS RIFLE RIFLED RIFLER RIFLERS RIFLES RIFLING RIFT RIFTED RIFTING RIFTS
RIG RIGGED RIGGER RIGGERS RIGGING RIGHT RIGHTED RIGHTER RIGHTLY RIGHTO RIGHTS RIGID RIGIDLY RIGOR
RIGORS RIGOUR RIGOURS RIGS RILE RILED RILES RILING RILL RILLS RIM RIME RIMED RIMES RIMING RIMLESS
RIMMED RIMMING RIMS RIND RINDS RING RINGED RINGER RINGERS RINGGIT RINGING RINGLET RINGS RINK RINKS
RINSE RINSED RINSES RINSING RIOT RIOTED RIOTER RIOTERS RIOTING RIOTOUS RIOTS RIP RIPCORD RIPE RIPELY
RIPEN RIPENED RIPENS RIPER RIPEST RIPOFF RIPOFFS RIPOSTE RIPPED RIPPER RIPPERS RIPPING RIPPLE
RIPPLED RIPPLES RIPPLY RIPS RIPSAW RIPSAWS RIPTIDE RISE RISEN RISER RISERS RISES RISIBLE RISING
RISINGS RISK RISKED RISKIER RISKILY RISKING RISKS RISKY RISOTTO RISQUE RISSOLE RITE RITES RITUAL
RITUALS RITZIER RITZY RIVAL RIVALED RIVALRY RIVALS RIVE RIVED RIVEN RIVER RIVERS RIVES RIVET RIVETED
RIVETER RIVETS RIVIERA RIVING RIVULET RIYAL RIYALS ROACH ROACHED ROACHES ROAD ROADBED ROADIE ROADIES
ROADS ROADWAY ROAM ROAMED ROAMER ROAMERS ROAMING ROAMS ROAN ROANS ROAR ROARED ROARER ROARERS ROARING
ROARS ROAST ROASTED ROASTER ROASTS ROB ROBBED ROBBER ROBBERS ROBBERY ROBBING ROBE ROBED ROBES ROBIN
ROBING ROBINS ROBOT ROBOTIC ROBOTS ROBS ROBUST ROCK ROCKED ROCKER ROCKERS ROCKERY ROCKET ROCKETS
ROCKIER ROCKING ROCKS ROCKY ROCOCO ROD RODE RODENT RODENTS RODEO RODEOS RODS ROE ROEBUCK ROES ROGER
ROGERED ROGERS ROGUE ROGUERY ROGUES ROGUISH ROIL ROILED ROILING ROILS ROISTER ROLE ROLES ROLL ROLLED
ROLLER ROLLERS ROLLICK ROLLING ROLLMOP ROLLS ROMAINE ROMAN ROMANCE ROMEO ROMEOS ROMP ROMPED ROMPER
ROMPERS ROMPING ROMPS RONDO RONDOS ROOD ROODS ROOF ROOFED ROOFER ROOFERS ROOFING ROOFS ROOFTOP ROOK
ROOKED ROOKERY ROOKIE ROOKIES ROOKING ROOKS ROOM ROOMED ROOMER ROOMERS ROOMFUL ROOMIER ROOMING ROOMS
ROOMY ROOST ROOSTED ROOSTER ROOSTS ROOT ROOTED ROOTER ROOTERS ROOTING ROOTLET ROOTS ROPE ROPED ROPER
ROPERS ROPES ROPIER ROPIEST ROPING ROPY ROSARY ROSE ROSEATE ROSEBUD ROSES ROSETTE ROSIER ROSIEST
ROSILY ROSIN ROSINED ROSINS ROSTER ROSTERS ROSTRUM ROSY ROT ROTA ROTARY ROTAS ROTATE ROTATED ROTATES
ROTE ROTGUT ROTOR ROTORS ROTS ROTTED ROTTEN ROTTER ROTTERS ROTTING ROTUND ROTUNDA ROUE ROUES ROUGE
ROUGED ROUGES ROUGH ROUGHED ROUGHEN ROUGHER ROUGHLY ROUGHS ROUGING ROUND ROUNDED ROUNDEL ROUNDER
ROUNDLY ROUNDS ROUNDUP ROUSE ROUSED ROUSES ROUSING ROUST ROUSTED ROUSTS ROUT ROUTE ROUTED ROUTER
ROUTERS ROUTES ROUTINE ROUTING ROUTS ROUX ROVE ROVED ROVER ROVERS ROVES ROVING ROW ROWAN ROWANS
ROWBOAT ROWDIER ROWDIES ROWDILY ROWDY ROWED ROWEL ROWELED ROWELS ROWER ROWERS ROWING ROWLOCK ROWS
ROYAL ROYALLY ROYALS ROYALTY RUB RUBATO RUBATOS RUBBED RUBBER RUBBERS RUBBERY RUBBING RUBBISH RUBBLE
RUBDOWN RUBE RUBELLA RUBES RUBIER RUBIES RUBIEST RUBLE RUBLES RUBRIC RUBRICS RUBS RUBY RUCHED RUCK
RUCKED RUCKING RUCKS RUCKUS RUDDER RUDDERS RUDDIER RUDDY RUDE RUDELY RUDER RUDEST RUE RUED RUEFUL
RUES RUFF RUFFED RUFFIAN RUFFING RUFFLE RUFFLED RUFFLES RUFFLY RUFFS RUG RUGBY RUGGED RUGGER RUGRAT
RUGRATS RUGS RUIN RUINED RUING RUINING RUINOUS RUINS RULE RULED RULER RULERS RULES RULING RULINGS
RUM RUMBA RUMBAED RUMBAS RUMBLE RUMBLED RUMBLES RUMMAGE RUMMER RUMMEST RUMMY RUMOR RUMORED RUMORS
RUMOUR RUMOURS RUMP RUMPLE RUMPLED RUMPLES RUMPLY RUMPS RUMPUS RUMS RUN RUNAWAY RUNDOWN RUNE RUNES
RUNG RUNGS RUNIC RUNLET RUNLETS RUNNEL RUNNELS RUNNER RUNNERS RUNNIER RUNNING RUNNY RUNOFF RUNOFFS
RUNS RUNT RUNTIER RUNTS RUNTY RUNWAY RUNWAYS RUPEE RUPEES RUPIAH RUPIAHS RUPTURE RURAL RUSE RUSES
RUSH RUSHED RUSHER RUSHERS RUSHES RUSHING RUSHY RUSK RUSKS RUSSET RUSSETS RUST RUSTED RUSTIC RUSTICS
RUSTIER RUSTING RUSTLE RUSTLED RUSTLER RUSTLES RUSTS RUSTY RUT RUTS RUTTED RUTTIER RUTTING RUTTY RYE
SABER SABERS SABLE SABLES SABOT SABOTS SABRA SABRAS SABRE SABRES SAC SACHEM SACHEMS SACHET SACHETS
SACK SACKED SACKFUL SACKING SACKS SACRA SACRED SACRUM SACS SAD SADDEN SADDENS SADDER SADDEST SADDLE
SADDLED SADDLER SADDLES SADES SADHU SADHUS SADISM SADIST SADISTS SADLY SADNESS SAFARI SAFARIS SAFE
SAFELY SAFER SAFES SAFEST SAFETY SAFFRON SAG SAGA SAGAS SAGE SAGELY SAGER SAGES SAGEST SAGGED
SAGGIER SAGGING SAGGY SAGO SAGS SAGUARO SAHIB SAHIBS SAID SAIL SAILED SAILING SAILOR SAILORS SAILS
SAINT SAINTED SAINTLY SAINTS SAITH SAKE SALAAM SALAAMS SALABLE SALAD SALADS SALAMI SALAMIS SALARY
SALE SALES SALIENT SALINE SALINES SALIVA SALLIED SALLIES SALLOW SALLY SALMON SALMONS SALON SALONS
SALOON SALOONS SALSA SALSAS SALT SALTBOX SALTED SALTER SALTEST SALTIER SALTINE SALTING SALTS SALTY
SALUTE SALUTED SALUTES SALVAGE SALVE SALVED SALVER SALVERS SALVES SALVING SALVO SALVOS SAMBA SAMBAED
SAMBAS SAME SAMES SAMEY SAMOSA SAMOSAS SAMOVAR SAMPAN SAMPANS SAMPLE SAMPLED SAMPLER SAMPLES SAMURAI
SANCTUM SAND SANDAL SANDALS SANDBAG SANDBAR SANDBOX SANDED SANDER SANDERS SANDHOG SANDIER SANDING
SANDLOT SANDMAN SANDMEN SANDPIT SANDS SANDY SANE SANELY SANER SANEST SANG SANGRIA SANGS SANITY SANK
SANS SAP SAPIENS SAPIENT SAPLESS SAPLING SAPPED SAPPER SAPPERS SAPPIER SAPPING SAPPY SAPS SAPWOOD
SARAN SARCASM SARCOMA SARDINE SARGE SARGES SARI SARIS SARKY SARNIE SARNIES SARONG SARONGS SASH
SASHAY SASHAYS SASHES SASS SASSED SASSES SASSIER SASSING SASSY SAT SATANIC SATAY SATCHEL SATE SATED
SATEEN SATES SATIATE SATIETY SATIN SATING SATINY SATIRE SATIRES SATIRIC SATISFY SATORI SATRAP
SATRAPS SATSUMA SATYR SATYRIC SATYRS SAUCE SAUCED SAUCER SAUCERS SAUCES SAUCIER SAUCILY SAUCING
SAUCY SAUNA SAUNAED SAUNAS SAUNTER SAURIAN SAUSAGE SAUTE SAUTEED SAUTES SAVABLE SAVAGE SAVAGED
SAVAGER SAVAGES SAVANNA SAVANT SAVANTS SAVE SAVED SAVER SAVERS SAVES SAVING SAVINGS SAVIOR SAVIORS
SAVIOUR SAVOR SAVORED SAVORS SAVORY SAVOUR SAVOURS SAVOURY SAVOY SAVOYS SAVVIED SAVVIER SAVVIES
SAVVY SAW SAWBUCK SAWDUST SAWED SAWFLY SAWING SAWMILL SAWS SAWYER SAWYERS SAX SAXES SAY SAYING
SAYINGS SAYS SCAB SCABBED SCABBY SCABIES SCABS SCAD SCADS SCAG SCAGGED SCAGS SCALAR SCALARS SCALD
SCALDED SCALDS SCALE SCALED SCALENE SCALES SCALIER SCALING SCALLOP SCALP SCALPED SCALPEL SCALPER
SCALPS SCALY SCAM SCAMMED SCAMMER SCAMP SCAMPER SCAMPI SCAMPS SCAMS SCAN SCANDAL SCANNED SCANNER
SCANS SCANT SCANTED SCANTER SCANTLY SCANTS SCANTY SCAPULA SCAR SCARAB SCARABS SCARCE SCARCER SCARE
SCARED SCARES SCARF SCARFED SCARFS SCARIER SCARIFY SCARILY SCARING SCARLET SCARP SCARPED SCARPER
SCARPS SCARRED SCARS SCARVES SCARY SCAT SCATS SCATTED SCATTER SCATTY SCENE SCENERY SCENES SCENIC
SCENT SCENTED SCENTS SCEPTER SCEPTRE SCHEMA SCHEME SCHEMED SCHEMER SCHEMES SCHERZO SCHISM SCHISMS
SCHIST SCHIZO SCHIZOS SCHLEP SCHLEPS SCHLOCK SCHMO SCHMOES SCHMUCK SCHNOOK SCHNOZ SCHOLAR SCHOOL
SCHOOLS SCHUSS SCHWA SCHWAS SCIATIC SCIENCE SCION SCIONS SCISSOR SCOFF SCOFFED SCOFFER SCOFFS SCOLD
SCOLDED SCOLDS SCONCE SCONCES SCONE SCONES SCOOP SCOOPED SCOOPS SCOOT SCOOTED SCOOTER SCOOTS SCOPE
SCOPED SCOPES SCOPING SCORCH SCORE SCORED SCORER SCORERS SCORES SCORING SCORN SCORNED SCORNER SCORNS
SCOTCH SCOTCHS SCOUR SCOURED SCOURER SCOURGE SCOURS SCOUT SCOUTED SCOUTER SCOUTS SCOW SCOWL SCOWLED
SCOWLS SCOWS SCRAG SCRAGGY SCRAGS SCRAM SCRAMS SCRAP SCRAPE SCRAPED SCRAPER SCRAPES SCRAPIE SCRAPPY
SCRAPS SCRATCH SCRAWL SCRAWLS SCRAWLY SCRAWNY SCREAM SCREAMS SCREE SCREECH SCREED SCREEDS SCREEN
SCREENS SCREES SCREW SCREWED SCREWS SCREWY SCRIBAL SCRIBE SCRIBES SCRIM SCRIMP SCRIMPS SCRIMS SCRIP
SCRIPS SCRIPT SCRIPTS SCROD SCROG SCROGS SCROLL SCROLLS SCROOGE SCROTA SCROTAL SCROTUM SCRUB SCRUBBY
SCRUBS SCRUFF SCRUFFS SCRUFFY SCRUM SCRUMP SCRUMPS SCRUMPY SCRUMS SCRUNCH SCRUPLE SCUBA SCUBAED
SCUBAS SCUD SCUDDED SCUDS SCUFF SCUFFED SCUFFLE SCUFFS SCULL SCULLED SCULLER SCULLS SCULPT SCULPTS
SCUM SCUMBAG SCUMMED SCUMMY SCUMS SCUPPER SCURF SCURFY SCURRY SCURVY SCUTTLE SCUZZY SCYTHE SCYTHED
SCYTHES SEA SEABED SEABEDS SEABIRD SEAFOOD SEAGULL SEAL SEALANT SEALED SEALER SEALERS SEALING SEALS
SEAM SEAMAN SEAMED SEAMEN SEAMIER SEAMING SEAMS SEAMY SEANCE SEANCES SEAPORT SEAR SEARCH SEARED
SEARING SEARS SEAS SEASICK SEASIDE SEASON SEASONS SEAT SEATED SEATING SEATS SEAWALL SEAWARD SEAWAY
SEAWAYS SEAWEED SEBUM SEC SECANT SECANTS SECEDE SECEDED SECEDES SECLUDE SECOND SECONDS SECRECY
SECRET SECRETE SECRETS SECS SECT SECTARY SECTION SECTOR SECTORS SECTS SECULAR SECURE SECURED SECURER
SECURES SEDAN SEDANS SEDATE SEDATED SEDATER SEDATES SEDGE SEDGY SEDUCE SEDUCED SEDUCER SEDUCES SEE
SEED SEEDBED SEEDED SEEDER SEEDERS SEEDIER SEEDING SEEDPOD SEEDS SEEDY SEEING SEEINGS SEEK SEEKER
SEEKERS SEEKING SEEKS SEEM SEEMED SEEMING SEEMLY SEEMS SEEN SEEP SEEPAGE SEEPED SEEPING SEEPS SEER
SEERS SEES SEESAW SEESAWS SEETHE SEETHED SEETHES SEGMENT SEGUE SEGUED SEGUES SEGUING SEINE SEINED
SEINER SEINERS SEINES SEINING SEISMIC SEIZE SEIZED SEIZES SEIZING SEIZURE SELDOM SELECT SELECTS SELF
SELFIE SELFIES SELFISH SELL SELLER SELLERS SELLING SELLOFF SELLOUT SELLS SELTZER SELVAGE SELVES
SEMEN SEMI SEMINAL SEMINAR SEMIPRO SEMIS SEN SENATE SENATES SENATOR SEND SENDER SENDERS SENDING
SENDOFF SENDS SENILE SENIOR SENIORS SENNA SENOR SENORA SENORAS SENORS SENSE SENSED SENSES SENSING
SENSOR SENSORS SENSORY SENSUAL SENT SENTRY SEPAL SEPALS SEPIA SEPSIS SEPTA SEPTET SEPTETS SEPTIC
SEPTUM SEQUEL SEQUELS SEQUIN SEQUINS SEQUOIA SERAPE SERAPES SERAPH SERAPHS SERE SERENE SERENER SERER
SEREST SERF SERFDOM SERFS SERGE SERIAL SERIALS SERIES SERIF SERIFS SERIOUS SERMON SERMONS SEROUS
SERPENT SERRATE SERRIED SERUM SERUMS SERVANT SERVE SERVED SERVER SERVERS SERVERY SERVES SERVICE
SERVILE SERVING SERVO SERVOS SESAME SESAMES SESSION SET SETBACK SETS SETT SETTEE SETTEES SETTER
SETTERS SETTING SETTLE SETTLED SETTLER SETTLES SETTS SETUP SETUPS SEVEN SEVENS SEVENTH SEVENTY SEVER
SEVERAL SEVERE SEVERED SEVERER SEVERS SEW SEWAGE SEWED SEWER SEWERS SEWING SEWN SEWS SEX SEXED SEXES
SEXIER SEXIEST SEXILY SEXING SEXISM SEXIST SEXISTS SEXLESS SEXPOT SEXPOTS SEXTANT SEXTET SEXTETS
SEXTING SEXTON SEXTONS SEXUAL SEXY SHABBY SHACK SHACKED SHACKLE SHACKS SHAD SHADE SHADED SHADES
SHADIER SHADILY SHADING SHADOW SHADOWS SHADOWY SHADS SHADY SHAFT SHAFTED SHAFTS SHAG SHAGGED SHAGGY
SHAGS SHAH SHAHS SHAKE SHAKEN SHAKER SHAKERS SHAKES SHAKEUP SHAKIER SHAKILY SHAKING SHAKY SHALE
SHALL SHALLOT SHALLOW SHALOM SHALT SHAM SHAMAN SHAMANS SHAMBLE SHAME SHAMED SHAMES SHAMING SHAMMED
SHAMPOO SHAMS SHANDY SHANK SHANKS SHANTY SHAPE SHAPED SHAPELY SHAPES SHAPING SHARD SHARDS SHARE
SHARED SHARER SHARERS SHARES SHARIA SHARIAH SHARING SHARK SHARKED SHARKS SHARP SHARPED SHARPEN
SHARPER SHARPIE SHARPLY SHARPS SHATTER SHAVE SHAVED SHAVEN SHAVER SHAVERS SHAVES SHAVING SHAWL
SHAWLS SHAY SHAYS SHE SHEAF SHEAR SHEARED SHEARER SHEARS SHEATH SHEATHE SHEATHS SHEAVE SHEAVED
SHEAVES SHEBANG SHEBEEN SHED SHEDS SHEEN SHEENY SHEEP SHEER SHEERED SHEERER SHEERS SHEET SHEETS
SHEIKH SHEIKHS SHEILA SHEILAS SHEKEL SHEKELS SHELF SHELL SHELLAC SHELLED SHELLER SHELLS SHELTER
SHELVE SHELVED SHELVES SHERBET SHERIFF SHERRY SHES SHEW SHEWED SHEWING SHEWN SHEWS SHH SHIATSU SHIED
SHIELD SHIELDS SHIER SHIES SHIEST SHIFT SHIFTED SHIFTS SHIFTY SHILL SHILLED SHILLS SHIM SHIMMED
SHIMMER SHIMMY SHIMS SHIN SHINDIG SHINE SHINED SHINER SHINERS SHINES SHINGLE SHINIER SHINING SHINNED
SHINNY SHINS SHINY SHIP SHIPPED SHIPPER SHIPS SHIRE SHIRES SHIRK SHIRKED SHIRKER SHIRKS SHIRR
SHIRRED SHIRRS SHIRT SHIRTED SHIRTS SHIRTY SHIV SHIVER SHIVERS SHIVERY SHIVS SHOAL SHOALED SHOALS
SHOAT SHOATS SHOCK SHOCKED SHOCKER SHOCKS SHOD SHODDY SHOE SHOEING SHOES SHOGUN SHOGUNS SHONE SHOO
SHOOED SHOOING SHOOK SHOOS SHOOT SHOOTER SHOOTS SHOP SHOPPE SHOPPED SHOPPER SHOPPES SHOPS SHORE
SHORED SHORES SHORING SHORT SHORTED SHORTEN SHORTER SHORTLY SHORTS SHORTY SHOT SHOTGUN SHOTS SHOULD
SHOUT SHOUTED SHOUTER SHOUTS SHOVE SHOVED SHOVEL SHOVELS SHOVES SHOVING SHOW SHOWBIZ SHOWED SHOWER
SHOWERS SHOWERY SHOWIER SHOWILY SHOWING SHOWMAN SHOWMEN SHOWN SHOWOFF SHOWS SHOWY SHRANK SHRED
SHREDS SHREW SHREWD SHREWS SHRIEK SHRIEKS SHRIFT SHRIKE SHRIKES SHRILL SHRILLS SHRILLY SHRIMP
SHRIMPS SHRINE SHRINES SHRINK SHRINKS SHRIVE SHRIVED SHRIVEL SHRIVEN SHRIVES SHROUD SHROUDS SHRUB
SHRUBBY SHRUBS SHRUG SHRUGS SHRUNK SHTICK SHTICKS SHUCK SHUCKED SHUCKS SHUDDER SHUFFLE SHUN SHUNNED
SHUNS SHUNT SHUNTED SHUNTS SHUSH SHUSHED SHUSHES SHUT SHUTEYE SHUTOFF SHUTOUT SHUTS SHUTTER SHUTTLE
SHY SHYER SHYEST SHYING SHYLY SHYNESS SHYSTER SIBLING SIBYL SIBYLS SIC SICCED SICCING SICK SICKBAY
SICKBED SICKED SICKEN SICKENS SICKER SICKEST SICKIE SICKIES SICKING SICKISH SICKLE SICKLES SICKLY
SICKO SICKOS SICKOUT SICKS SICS SIDE SIDEARM SIDEBAR SIDECAR SIDED SIDEMAN SIDEMEN SIDES SIDING
SIDINGS SIDLE SIDLED SIDLES SIDLING SIEGE SIEGES SIENNA SIERRA SIERRAS SIESTA SIESTAS SIEVE SIEVED
SIEVES SIEVING SIFT SIFTED SIFTER SIFTERS SIFTING SIFTS SIGH SIGHED SIGHING SIGHS SIGHT SIGHTED
SIGHTLY SIGHTS SIGMA SIGMAS SIGN SIGNAGE SIGNAL SIGNALS SIGNED SIGNER SIGNERS SIGNET SIGNETS SIGNIFY
SIGNING SIGNOR SIGNORA SIGNORE SIGNORI SIGNORS SIGNS SILAGE SILENCE SILENT SILENTS SILICA SILICON
SILK SILKEN SILKIER SILKILY SILKS SILKY SILL SILLIER SILLIES SILLS SILLY SILO SILOS SILT SILTED
SILTIER SILTING SILTS SILTY SILVER SILVERS SILVERY SIM SIMIAN SIMIANS SIMILAR SIMILE SIMILES SIMMER
SIMMERS SIMONY SIMPER SIMPERS SIMPLE SIMPLER SIMPLEX SIMPLY SIMS SIN SINCE SINCERE SINE SINES SINEW
SINEWS SINEWY SINFUL SING SINGE SINGED SINGER SINGERS SINGES SINGING SINGLE SINGLED SINGLES SINGLET
SINGLY SINGS SINK SINKER SINKERS SINKING SINKS SINLESS SINNED SINNER SINNERS SINNING SINS SINUOUS
SINUS SINUSES SIP SIPHON SIPHONS SIPPED SIPPER SIPPERS SIPPING SIPS SIR SIRE SIRED SIREN SIRENS
SIRES SIRING SIRLOIN SIROCCO SIRRAH SIRREE SIRS SIS SISAL SISES SISSIER SISSIES SISSY SISTER SISTERS
SIT SITAR SITARS SITCOM SITCOMS SITE SITED SITES SITING SITS SITTER SITTERS SITTING SITUATE SIX
SIXES SIXFOLD SIXTEEN SIXTH SIXTHS SIXTIES SIXTY SIZABLE SIZE SIZED SIZER SIZES SIZING SIZZLE
SIZZLED SIZZLER SIZZLES SKA SKATE SKATED SKATER SKATERS SKATES SKATING SKEET SKEETER SKEIN SKEINS
SKEPTIC SKETCH SKETCHY SKEW SKEWED SKEWER SKEWERS SKEWING SKEWS SKI SKIBOB SKIBOBS SKID SKIDDED
SKIDPAN SKIDS SKIED SKIER SKIERS SKIES SKIFF SKIFFLE SKIFFS SKIING SKILL SKILLED SKILLET SKILLS SKIM
SKIMMED SKIMMER SKIMP SKIMPED SKIMPS SKIMPY SKIMS SKIN SKINFUL SKINNED SKINNY SKINS SKINT SKIP
SKIPPED SKIPPER SKIPS SKIRT SKIRTED SKIRTS SKIS SKIT SKITS SKITTER SKITTLE SKIVE SKIVED SKIVER
SKIVERS SKIVES SKIVING SKIVVY SKOAL SKOALS SKUA SKUAS SKULK SKULKED SKULKER SKULKS SKULL SKULLS
SKUNK SKUNKED SKUNKS SKY SKYCAP SKYCAPS SKYDIVE SKYING SKYJACK SKYLARK SKYLINE SKYWARD SLAB SLABBED
SLABS SLACK SLACKED SLACKEN SLACKER SLACKLY SLACKS SLAG SLAGGED SLAGS SLAIN SLAKE SLAKED SLAKES
SLAKING SLALOM SLALOMS SLAM SLAMMED SLAMMER SLAMS SLANDER SLANG SLANGY SLANT SLANTED SLANTS SLAP
SLAPPED SLAPPER SLAPS SLASH SLASHED SLASHER SLASHES SLAT SLATE SLATED SLATES SLATHER SLATING SLATS
SLATTED SLAVE SLAVED SLAVER SLAVERS SLAVERY SLAVES SLAVING SLAVISH SLAW SLAY SLAYED SLAYER SLAYERS
SLAYING SLAYS SLEAZE SLEAZES SLEAZY SLED SLEDDED SLEDDER SLEDGE SLEDGED SLEDGES SLEDS SLEEK SLEEKED
SLEEKER SLEEKLY SLEEKS SLEEP SLEEPER SLEEPS SLEEPY SLEET SLEETED SLEETS SLEETY SLEEVE SLEEVED
SLEEVES SLEIGH SLEIGHS SLEIGHT SLENDER SLEPT SLEUTH SLEUTHS SLEW SLEWED SLEWING SLEWS SLICE SLICED
SLICER SLICERS SLICES SLICING SLICK SLICKED SLICKER SLICKLY SLICKS SLID SLIDE SLIDER SLIDERS SLIDES
SLIDING SLIER SLIEST SLIGHT SLIGHTS SLIM SLIME SLIMIER SLIMMED SLIMMER SLIMS SLIMY SLING SLINGS
SLINK SLINKS SLINKY SLIP SLIPPED SLIPPER SLIPPY SLIPS SLIPWAY SLIT SLITHER SLITS SLITTER SLIVER
SLIVERS SLOB SLOBBED SLOBBER SLOBS SLOE SLOES SLOG SLOGAN SLOGANS SLOGGED SLOGS SLOOP SLOOPS SLOP
SLOPE SLOPED SLOPES SLOPING SLOPPED SLOPPY SLOPS SLOSH SLOSHED SLOSHES SLOT SLOTH SLOTHS SLOTS
SLOTTED SLOUCH SLOUCHY SLOUGH SLOUGHS SLOVEN SLOVENS SLOW SLOWED SLOWER SLOWEST SLOWING SLOWLY SLOWS
SLUDGE SLUDGY SLUE SLUED SLUES SLUG SLUGGED SLUGGER SLUGS SLUICE SLUICED SLUICES SLUING SLUM SLUMBER
SLUMDOG SLUMMED SLUMMER SLUMMY SLUMP SLUMPED SLUMPS SLUMS SLUNG SLUNK SLUR SLURP SLURPED SLURPS
SLURRED SLURRY SLURS SLUSH SLUSHY SLY SLYLY SLYNESS SMACK SMACKED SMACKER SMACKS SMALL SMALLER
SMALLS SMARMY SMART SMARTED SMARTEN SMARTER SMARTLY SMARTS SMARTY SMASH SMASHED SMASHER SMASHES
SMASHUP SMEAR SMEARED SMEARS SMEARY SMELL SMELLED SMELLS SMELLY SMELT SMELTED SMELTER SMELTS SMIDGEN
SMILAX SMILE SMILED SMILES SMILEY SMILEYS SMILING SMIRCH SMIRK SMIRKED SMIRKS SMITE SMITES SMITH
SMITHS SMITHY SMITING SMITTEN SMOCK SMOCKED SMOCKS SMOG SMOGGY SMOGS SMOKE SMOKED SMOKER SMOKERS
SMOKES SMOKEY SMOKIER SMOKING SMOKY SMOLDER SMOOCH SMOOCHY SMOOTH SMOOTHS SMOTE SMOTHER SMUDGE
SMUDGED SMUDGES SMUDGY SMUG SMUGGER SMUGGLE SMUGLY SMURF SMURFS SMUT SMUTS SMUTTY SNACK SNACKED
SNACKS SNAFFLE SNAFU SNAFUS SNAG SNAGGED SNAGS SNAIL SNAILED SNAILS SNAKE SNAKED SNAKES SNAKIER
SNAKING SNAKY SNAP SNAPPED SNAPPER SNAPPY SNAPS SNARE SNARED SNARES SNARF SNARFED SNARFS SNARING
SNARK SNARKS SNARKY SNARL SNARLED SNARLS SNARLY SNATCH SNAZZY SNEAK SNEAKED SNEAKER SNEAKS SNEAKY
SNEER SNEERED SNEERS SNEEZE SNEEZED SNEEZES SNICK SNICKED SNICKER SNICKS SNIDE SNIDELY SNIDER
SNIDEST SNIFF SNIFFED SNIFFER SNIFFLE SNIFFS SNIFFY SNIFTER SNIP SNIPE SNIPED SNIPER SNIPERS SNIPES
SNIPING SNIPPED SNIPPET SNIPPY SNIPS SNIT SNITCH SNITS SNIVEL SNIVELS SNOB SNOBBY SNOBS SNOG SNOGGED
SNOGS SNOOD SNOODS SNOOKER SNOOP SNOOPED SNOOPER SNOOPS SNOOPY SNOOT SNOOTS SNOOTY SNOOZE SNOOZED
SNOOZES SNORE SNORED SNORER SNORERS SNORES SNORING SNORKEL SNORT SNORTED SNORTER SNORTS SNOT SNOTS
SNOTTY SNOUT SNOUTS SNOW SNOWED SNOWIER SNOWING SNOWMAN SNOWMEN SNOWS SNOWY SNUB SNUBBED SNUBS SNUFF
SNUFFED SNUFFER SNUFFLE SNUFFLY SNUFFS SNUG SNUGGED SNUGGER SNUGGLE SNUGLY SNUGS SO SOAK SOAKED
SOAKING SOAKS SOAP SOAPBOX SOAPED SOAPIER SOAPING SOAPS SOAPY SOAR SOARED SOARING SOARS SOB SOBBED
SOBBING SOBER SOBERED SOBERER SOBERLY SOBERS SOBS SOCCER SOCIAL SOCIALS SOCIETY SOCK SOCKED
SOCKET SOCKETS SOCKEYE SOCKING SOCKS SOD SODA SODAS SODDED SODDEN SODDING SODIUM SODOMY SODS SOEVER
SOFA SOFAS SOFT SOFTEN SOFTENS SOFTER SOFTEST SOFTIES SOFTLY SOFTY SOGGIER SOGGILY SOGGY SOIGNE
SOIGNEE SOIL SOILED SOILING SOILS SOIREE SOIREES SOJOURN SOL SOLACE SOLACED SOLACES SOLAR SOLARIA
SOLD SOLDER SOLDERS SOLDIER SOLE SOLED SOLELY SOLEMN SOLES SOLICIT SOLID SOLIDER SOLIDI SOLIDLY
SOLIDS SOLIDUS SOLING SOLO SOLOED SOLOING SOLOIST SOLOS SOLS SOLUBLE SOLUTE SOLUTES SOLVE SOLVED
SOLVENT SOLVER SOLVERS SOLVES SOLVING SOMATIC SOMBER SOMBRE SOME SOMEDAY SOMEHOW SOMEONE SOMEWAY SON
SONAR SONARS SONATA SONATAS SONG SONGS SONIC SONNET SONNETS SONNIES SONNY SONS SOON SOONER SOONEST
SOOT SOOTH SOOTHE SOOTHED SOOTHER SOOTHES SOOTIER SOOTY SOP SOPHISM SOPHIST SOPPED SOPPIER SOPPING
SOPPY SOPRANO SOPS SORBET SORBETS SORCERY SORDID SORE SORELY SORER SORES SOREST SORGHUM SORREL
SORRELS SORRIER SORRILY SORROW SORROWS SORRY SORT SORTA SORTED SORTER SORTERS SORTIE SORTIED SORTIES
SORTING SORTS SOT SOTS SOTTISH SOU SOUFFLE SOUGH SOUGHED SOUGHS SOUGHT SOUK SOUKS SOUL SOULFUL SOULS
SOUND SOUNDED SOUNDER SOUNDLY SOUNDS SOUP SOUPCON SOUPED SOUPIER SOUPING SOUPS SOUPY SOUR SOURCE
SOURCED SOURCES SOURED SOURER SOUREST SOURING SOURISH SOURLY SOURS SOUS SOUSE SOUSED SOUSES SOUSING
SOUTH SOVIET SOVIETS SOW SOWED SOWER SOWERS SOWING SOWN SOWS SOY SOYBEAN SOZZLED SPA SPACE SPACED
SPACER SPACERS SPACES SPACEY SPACIAL SPACIER SPACING SPADE SPADED SPADES SPADING SPADIX SPAKE SPAM
SPAMMED SPAMMER SPAMS SPAN SPANDEX SPANGLE SPANGLY SPANIEL SPANK SPANKED SPANKS SPANNED SPANNER
SPANS SPAR SPARE SPARED SPARELY SPARER SPARES SPAREST SPARING SPARK SPARKED SPARKLE SPARKLY SPARKS
SPARKY SPARRED SPARROW SPARS SPARSE SPARSER SPARTAN SPAS SPASM SPASMS SPAT SPATE SPATES
SPATHE SPATHES SPATIAL SPATS SPATTED SPATTER SPATULA SPAVIN SPAWN SPAWNED SPAWNS SPAY SPAYED SPAYING
SPAYS SPEAK SPEAKER SPEAKS SPEAR SPEARED SPEARS SPEC SPECIAL SPECIE SPECIES SPECIF SPECIFY SPECK
SPECKED SPECKLE SPECKS SPECS SPECTER SPECTRA SPECTRE SPED SPEECH SPEED SPEEDER SPEEDS SPEEDUP SPEEDY
SPELL SPELLED SPELLER SPELLS SPELT SPEND SPENDER
SPENDS SPENT SPERM SPERMS SPEW SPEWED SPEWER SPEWERS
SPEWING SPEWS SPHERE SPHERES SPHINX SPICE SPICED SPICES SPICIER SPICILY SPICING SPICULE SPICY SPIDER
SPIDERS SPIDERY SPIED SPIEL SPIELED SPIELS SPIES SPIFF SPIFFED SPIFFS SPIFFY SPIGOT SPIGOTS SPIKE
SPIKED SPIKES SPIKIER SPIKING SPIKY SPILL SPILLED
SPILLS SPILT SPIN SPINACH SPINAL SPINALS SPINDLE SPINDLY
SPINE SPINES SPINET SPINETS SPINIER SPINNER SPINNEY SPINS SPINY SPIRAL SPIRALS SPIRE SPIREA SPIREAS
SPIRES SPIRIT SPIRITS SPIRY SPIT SPITE SPITED SPITES SPITING SPITS SPITTED SPITTLE SPIV SPIVS SPLASH
SPLASHY SPLAT SPLATS SPLAY SPLAYED SPLAYS SPLEEN SPLEENS SPLICE SPLICED SPLICER SPLICES SPLIFF
SPLIFFS SPLINE SPLINES SPLINT SPLINTS SPLIT SPLITS SPLODGE SPLOSH SPLOTCH SPLURGE SPOIL SPOILED
SPOILER SPOILS SPOILT SPOKE SPOKEN SPOKES SPONGE
SPONGED SPONGER SPONGES SPONGY SPONSOR SPOOF SPOOFED
SPOOFS SPOOK SPOOKED SPOOKS SPOOKY SPOOL SPOOLED SPOOLS SPOON SPOONED SPOONS SPOOR SPOORED SPOORS
SPORE SPORED SPORES SPORING SPORRAN SPORT SPORTED SPORTS SPORTY SPOT SPOTLIT SPOTS SPOTTED SPOTTER
SPOTTY SPOUSAL SPOUSE SPOUSES SPOUT SPOUTED SPOUTS SPRAIN SPRAINS SPRANG SPRAT SPRATS SPRAWL SPRAWLS
SPRAY SPRAYED SPRAYER SPRAYS SPREAD SPREADS SPREE SPREED SPREES SPRIER SPRIEST SPRIG SPRIGS SPRING
SPRINGS SPRINGY SPRINT SPRINTS SPRITE SPRITES SPRITZ SPROG SPROGS SPROUT SPROUTS SPRUCE SPRUCED
SPRUCER SPRUCES SPRUNG SPRY SPRYLY SPUD SPUDS SPUME SPUMED SPUMES SPUMING SPUMONI SPUMY SPUN SPUNK
SPUNKS SPUNKY SPUR SPURGE SPURN SPURNED SPURNS SPURRED SPURS SPURT SPURTED SPURTS SPUTA SPUTNIK
SPUTTER SPUTUM SPY SPYING SPYWARE SQUAB SQUABS SQUAD SQUADS SQUALID SQUALL SQUALLS SQUALLY SQUALOR
SQUARE SQUARED SQUARER SQUARES SQUASH SQUASHY SQUAT SQUATS SQUAWK SQUAWKS SQUEAK SQUEAKS SQUEAKY
SQUEAL SQUEALS SQUEEZE SQUELCH SQUIB SQUIBS SQUID SQUIDGY SQUIDS SQUIFFY SQUINT SQUINTS SQUIRE
SQUIRED SQUIRES SQUIRM SQUIRMS SQUIRMY SQUIRT SQUIRTS SQUISH SQUISHY STAB STABBED STABBER STABLE
STABLED STABLER STABLES STABLY STABS STACK STACKED STACKS STADIUM STAFF STAFFED STAFFER STAFFS STAG
STAGE STAGED STAGES STAGGER STAGIER STAGING STAGS STAGY STAID STAIDER STAIDLY STAIN STAINED STAINS
STAIR STAIRS STAKE STAKED STAKES STAKING STALE STALED STALER STALES STALEST STALING STALK STALKED
STALKER STALKS STALL STALLED STALLS STAMEN STAMENS STAMINA STAMMER STAMP STAMPED STAMPER STAMPS
STANCE STANCES STANCH STAND STANDBY STANDEE STANDER STANDS STANK STANZA STANZAS STAPH STAPLE STAPLED
STAPLER STAPLES STAR STARCH STARCHY STARDOM STARE STARED STARER STARERS STARES STARING STARK STARKER
STARKLY STARLET STARLIT STARRED STARRY STARS START STARTED STARTER STARTLE STARTS STARTUP STARVE
STARVED STARVES STASH STASHED STASHES STASIS STAT STATE STATED STATELY STATER STATES STATIC STATICS
STATING STATION STATS STATUE STATUES STATURE STATUS STATUTE STAUNCH STAVE STAVED STAVES STAVING STAY
STAYED STAYER STAYERS STAYING STAYS STDIO STEAD STEADS STEADY STEAK STEAKS STEAL STEALS STEALTH
STEAM STEAMED STEAMER STEAMS STEAMY STEED STEEDS STEEL STEELED STEELS STEELY STEEP STEEPED STEEPEN
STEEPER STEEPLE STEEPLY STEEPS STEER STEERED STEERS STEIN STEINS STELLAR STEM STEMMED STEMS STENCH
STENCIL STENO STENOS STEP STEPDAD STEPMOM STEPPE STEPPED STEPPER STEPPES STEPS STEPSON STEREO
STEREOS STERILE STERN STERNER STERNLY STERNS STERNUM STEROID STET STETS STETSON STETTED STEW STEWARD
STEWED STEWING STEWS STICK STICKER STICKS STICKUP STICKY STIES STIFF STIFFED STIFFEN STIFFER STIFFLY
STIFFS STIFLE STIFLED STIFLES STIGMA STIGMAS STILE STILES STILL STILLED STILLER STILLS STILT STILTED
STILTS STIMULI STING STINGER STINGS STINGY STINK STINKER STINKS STINKY STINT STINTED STINTS STIPEND
STIPPLE STIR STIRRED STIRRER STIRRUP STIRS STITCH STOAT STOATS STOCK STOCKED STOCKS STOCKY STODGE
STODGY STOGIE STOGIES STOIC STOICAL STOICS STOKE STOKED STOKER STOKERS STOKES STOKING STOLE STOLEN
STOLES STOLID STOLON STOLONS STOMACH STOMP STOMPED STOMPS STONE STONED STONER STONERS STONES STONIER
STONILY STONING STONY STOOD STOOGE STOOGES STOOL STOOLS STOOP STOOPED STOOPS STOP STOPGAP STOPPED
STOPPER STOPPLE STOPS STORAGE STORE STORED STORES STOREY
STOREYS STORIED STORIES STORING STORK STORKS STORM STORMED
STORMS STORMY STORY STOUP STOUPS STOUT STOUTER STOUTLY STOUTS STOVE STOVES STOW STOWAGE STOWED
STOWING STOWS STRAFE STRAFED STRAFES STRAIN STRAINS STRAIT STRAITS STRAND STRANDS STRANGE STRAP
STRAPS STRATA STRATI STRATUM STRATUS STRAW STRAWED STRAWS STRAY STRAYED STRAYS STREAK STREAKS
STREAKY STREAM STREAMS STREET STREETS STREP STRESS STRETCH STREW STREWED STREWN STREWS STREWTH STRIA
STRIAE STRICT STRIDE STRIDES STRIFE STRIKE STRIKER STRIKES STRING STRINGS STRINGY STRIP STRIPE
STRIPED STRIPES STRIPEY STRIPS STRIPY STRIVE STRIVEN STRIVES STROBE STROBES STRODE STROKE STROKED
STROKES STROLL STROLLS STRONG STROP STROPHE STROPPY STROPS STROVE STRUCK STRUDEL STRUM STRUMS STRUNG
STRUT STRUTS STUB STUBBED STUBBLE STUBBLY STUBBY STUBS STUCCO STUCK STUD STUDDED STUDENT STUDIED
STUDIES STUDIO STUDIOS STUDLY STUDS STUDY STUFF STUFFED STUFFS STUFFY STUMBLE STUMP STUMPED STUMPS
STUMPY STUN STUNG STUNK STUNNED STUNNER STUNS STUNT STUNTED STUNTS STUPEFY STUPID STUPIDS STUPOR
STUPORS STURDY STUTTER STY STYLE STYLED STYLES STYLI STYLING STYLISE STYLISH STYLIST STYLIZE STYLUS
STYMIE STYMIED STYMIES STYPTIC SUASION SUAVE SUAVELY SUAVER SUAVEST SUAVITY SUB SUBAQUA SUBAREA
SUBBED SUBBING SUBDUE SUBDUED SUBDUES SUBHEAD SUBJECT SUBJOIN SUBLET SUBLETS SUBLIME SUBMIT SUBMITS
SUBORN SUBORNS SUBPLOT SUBS SUBSET SUBSETS SUBSIDE SUBSIDY SUBSIST SUBSOIL SUBSUME SUBTEEN SUBTEND
SUBTEXT SUBTLE SUBTLER SUBTLY SUBURB SUBURBS SUBVERT SUBWAY SUBWAYS SUBZERO SUCCEED SUCCESS SUCCOR
SUCCORS SUCCOUR SUCCUBI SUCCUMB SUCH SUCK SUCKED SUCKER SUCKERS SUCKING SUCKLE SUCKLED SUCKLES SUCKS
SUCROSE SUCTION SUDDEN SUDS SUDSIER SUDSY SUE SUED SUEDE SUES SUET SUETY SUFFER SUFFERS SUFFICE
SUFFIX SUFFUSE SUGAR SUGARED SUGARS SUGARY SUGGEST SUICIDE SUING SUIT SUITE SUITED SUITES SUITING
SUITOR SUITORS SUITS SULFA SULFATE SULFIDE SULFUR SULFURS SULK SULKED SULKIER SULKIES SULKILY
SULKING SULKS SULKY SULLEN SULLIED SULLIES SULLY
SULPHUR SULTAN SULTANA SULTANS SULTRY SUM SUMAC SUMMARY
SUMMAT SUMMED SUMMER SUMMERS SUMMERY SUMMING SUMMIT SUMMITS SUMMON SUMMONS SUMO SUMP SUMPS SUMS SUN
SUNBATH SUNBEAM SUNBED SUNBEDS SUNBELT SUNBURN SUNDAE SUNDAES SUNDECK SUNDER SUNDERS SUNDIAL SUNDOWN
SUNDRY SUNFISH SUNG SUNHAT SUNHATS SUNK SUNKEN SUNLAMP SUNLESS SUNLIT SUNNED SUNNIER SUNNING SUNNY
SUNRISE SUNROOF SUNS SUNSET SUNSETS SUNSPOT SUNTAN SUNTANS SUNTRAP SUNUP SUP SUPER SUPERB SUPERS
SUPINE SUPPED SUPPER SUPPERS SUPPING SUPPLE SUPPLER SUPPLY SUPPORT SUPPOSE SUPRA SUPREME SUPREMO
SUPS SURE SURELY SURER SUREST SURETY SURF SURFACE SURFED SURFEIT SURFER SURFERS SURFING SURFS SURGE
SURGED SURGEON SURGERY SURGES SURGING SURLIER SURLY SURMISE SURNAME SURPASS SURPLUS SURREAL SURREY
SURREYS SURTAX SURVEY SURVEYS SURVIVE SUSHI SUSPECT SUSPEND SUSS SUSSED SUSSES SUSSING SUSTAIN
SUTLER SUTLERS SUTTEE SUTURE SUTURED SUTURES SVELTE SVELTER SWAB SWABBED SWABS SWADDLE SWAG SWAGGED
SWAGGER SWAGS SWAIN SWAINS SWALLOW SWAM SWAMI SWAMIS SWAMP SWAMPED SWAMPS SWAMPY SWAN SWANK SWANKED
SWANKER SWANKS SWANKY SWANNED SWANS SWAP SWAPPED SWAPS SWARD SWARDS SWARM SWARMED SWARMS SWARTHY
SWASH SWASHED SWASHES SWAT SWATCH SWATH SWATHE SWATHED SWATHES SWATHS SWATS SWATTED SWATTER SWAY
SWAYED SWAYING SWAYS SWEAR SWEARER SWEARS SWEAT SWEATED SWEATER SWEATS SWEATY SWEDE SWEDES SWEEP
SWEEPER SWEEPS SWEET SWEETEN SWEETER SWEETIE SWEETLY SWEETS SWELL SWELLED SWELLER SWELLS SWELTER
SWEPT SWERVE SWERVED SWERVES SWIFT SWIFTER SWIFTLY SWIFTS SWIG SWIGGED SWIGS SWILL SWILLED SWILLS
SWIM SWIMMER SWIMS SWINDLE SWINE SWINES SWING SWINGER SWINGS SWINISH SWIPE SWIPED SWIPES SWIPING
SWIRL SWIRLED SWIRLS SWIRLY SWISH SWISHED SWISHER SWISHES SWITCH SWIVEL SWIVELS SWIZ SWIZZ SWIZZLE
SWOLLEN SWOON SWOONED SWOONS SWOOP SWOOPED SWOOPS SWOOSH SWORD SWORDS SWORE SWORN SWOT SWOTS SWOTTED
SWUM SWUNG SYLPH SYLPHIC SYLPHS SYLVAN SYMBOL SYMBOLS SYMPTOM SYNAPSE SYNC SYNCED SYNCING SYNCOPE
SYNCS SYNERGY SYNFUEL SYNOD SYNODS SYNONYM SYNTAX SYNTH SYNTHS SYRINGE SYRUP SYRUPS SYRUPY SYSOP
SYSOPS SYSTEM SYSTEMS SYSTOLE
TAB TABBED TABBIES TABBING TABBY TABLA TABLAS TABLE TABLEAU TABLED TABLES TABLET TABLETS TABLING
TABLOID TABOO TABOOED TABOOS TABOR TABORS TABS TABULAR TACIT TACITLY TACK TACKED TACKER TACKERS
TACKIER TACKING TACKLE TACKLED TACKLER TACKLES TACKS TACKY TACO TACOS TACT TACTFUL TACTIC TACTICS
TACTILE TAD TADPOLE TADS TAFFETA TAFFIES TAFFY TAG TAGGED TAGGER TAGGERS TAGGING TAGS TAIGA TAIGAS
TAIL TAILED TAILING TAILOR TAILORS TAILS TAINT TAINTED TAINTS TAKE TAKEN TAKEOFF TAKEOUT TAKER
TAKERS TAKES TAKING TAKINGS TALC TALCUM TALE TALENT TALENTS TALES TALI TALK TALKED TALKER TALKERS
TALKIE TALKIER TALKIES TALKING TALKS TALKY TALL TALLBOY TALLER TALLEST TALLIED TALLIER TALLIES
TALLISH TALLOW TALLOWY TALLY TALLYHO TALON TALONS TALUS TALUSES TAM TAMABLE TAMALE TAMALES TAME
TAMED TAMELY TAMER TAMERS TAMES TAMEST TAMING TAMP TAMPED TAMPER TAMPERS TAMPING TAMPON TAMPONS
TAMPS TAMS TAN TANAGER TANBARK TANDEM TANDEMS TANG TANGELO TANGENT TANGIER TANGLE TANGLED TANGLES
TANGO TANGOED TANGOS TANGS TANGY TANK TANKARD TANKED TANKER TANKERS TANKFUL TANKING TANKS TANNED
TANNER TANNERS TANNERY TANNEST TANNIN TANNING TANS TANSY TANTRA TANTRUM TAP TAPAS TAPE TAPED TAPER
TAPERED TAPERS TAPES TAPING TAPIOCA TAPIR TAPIRS TAPPED TAPPER TAPPERS TAPPET TAPPETS TAPPING
TAPROOM TAPROOT TAPS TAR TARBALL TARDIER TARDILY TARDY TARE TARED TARES TARGET TARGETS TARIFF
TARIFFS TARING TARMAC TARMACS TARN TARNISH TARNS TARO TAROS TAROT TAROTS TARP TARPON TARPONS TARPS
TARRED TARRIED TARRIER TARRIES TARRING TARRY TARS TARSAL TARSALS TARSI TARSUS TART TARTAN TARTANS
TARTAR TARTARS TARTED TARTER TARTEST TARTING TARTLY TARTS TARTY TASER TASERED TASERS TASK TASKED
TASKING TASKS TASSEL TASSELS TASTE TASTED TASTER TASTERS TASTES TASTIER TASTILY TASTING TASTY TAT
TATAMI TATAMIS TATER TATERS TATS TATTED TATTER TATTERS TATTIE TATTIER TATTIES TATTING TATTLE TATTLED
TATTLER TATTLES TATTOO TATTOOS TATTY TAU TAUGHT TAUNT TAUNTED TAUNTER TAUNTS TAUPE TAUS TAUT TAUTEN
TAUTENS TAUTER TAUTEST TAUTLY TAVERN TAVERNS TAWDRY TAWNIER TAWNY TAX TAXABLE TAXED TAXER TAXERS
TAXES TAXI TAXICAB TAXIED TAXIING TAXING TAXIS TAXIWAY TAXMAN TAXMEN TEA TEABAG TEABAGS TEACAKE
TEACH TEACHER TEACHES TEACUP TEACUPS TEAK TEAKS TEAL TEALS TEAM TEAMED TEAMING TEAMS TEAPOT TEAPOTS
TEAR TEARED TEARFUL TEARGAS TEARIER TEARING TEAROOM TEARS TEARY TEAS TEASE TEASED TEASEL TEASELS
TEASER TEASERS TEASES TEASING TEAT TEATIME TEATS TECH TECHIE TECHIES TECHNO TECHS TED TEDDIES TEDDY
TEDIOUS TEDIUM TEDS TEE TEED TEEING TEEM TEEMED TEEMING TEEMS TEEN TEENAGE TEENIER TEENS TEENY TEES
TEETER TEETERS TEETH TEETHE TEETHED TEETHES TEKTITE TELEX TELEXED TELEXES TELL TELLER TELLERS
TELLIES TELLING TELLS TELLY TELNET TEMBLOR TEMP TEMPED TEMPER TEMPERA TEMPERS TEMPEST TEMPING TEMPLE
TEMPLES TEMPO TEMPOS TEMPS TEMPT TEMPTED TEMPTER TEMPTS TEMPURA TEN TENABLE TENABLY TENANCY TENANT
TENANTS TENCH TEND TENDED TENDER TENDERS TENDING TENDON TENDONS TENDRIL TENDS TENET TENETS TENFOLD
TENNER TENNERS TENNIS TENON TENONED TENONS TENOR TENORS TENPIN TENPINS TENS TENSE TENSED TENSELY
TENSER TENSES TENSEST TENSILE TENSING TENSION TENSITY TENSOR TENSORS TENT TENTED TENTH TENTHLY
TENTHS TENTING TENTS TENUITY TENUOUS TENURE TENURED TENURES TEPEE TEPEES TEPID TEPIDLY TEQUILA
TERABIT TERBIUM TERM TERMED TERMING TERMINI TERMITE TERMLY TERMS TERN TERNARY TERNS TERRACE TERRAIN
TERRIER TERRIFY TERRINE TERROR TERRORS TERRY TERSE TERSELY TERSER TERSEST TEST TESTATE TESTED TESTER
TESTERS TESTES TESTIER TESTIFY TESTILY TESTING TESTIS TESTS TESTY TETANUS TETCHY TETHER TETHERS
TETRA TETRAS TEXT TEXTED TEXTILE TEXTING TEXTS TEXTUAL TEXTURE THALAMI THAN THANE THANES THANK
THANKED THANKS THAT THATCH THAW THAWED THAWING THAWS THE THEATER THEATRE THEE THEES THEFT THEFTS
THEIR THEIRS THEISM THEIST THEISTS THEM THEME THEMED THEMES THEN THENCE THEOREM THEORY THERAPY THERE
THEREAT THEREBY THEREIN THEREOF THEREON THERETO THERM THERMAL THERMOS THERMS THESE THESES THESIS
THETA THETAS THEW THEWS THEY THICK THICKEN THICKER THICKET THICKLY THICKO THICKOS THIEF THIEVE
THIEVED THIEVES THIGH THIGHS THIMBLE THIN THINE THING THINGS THINGY THINK THINKER THINKS THINLY
THINNED THINNER THINS THIRD THIRDLY THIRDS THIRST THIRSTS THIRSTY THIRTY THIS THISTLE THITHER THO
THOLE THOLES THONG THONGS THORAX THORIUM THORN THORNS THORNY THOSE THOU THOUGH THOUGHT THOUS THRALL
THRALLS THRASH THREAD THREADS THREADY THREAT THREATS THREE THREES THRESH THREW THRICE THRIFT THRIFTS
THRIFTY THRILL THRILLS THRIVE THRIVED THRIVES THROAT THROATS THROATY THROB THROBS THROE THROES
THROMBI THRONE THRONES THRONG THRONGS THROUGH THROW THROWER THROWN THROWS THRU THRUM THRUMS THRUSH
THRUST THRUSTS THRUWAY THUD THUDDED THUDS THUG THUGS THULIUM THUMB THUMBED THUMBS THUMP THUMPED
THUMPS THUNDER THUNK THUNKS THUS THWACK THWACKS THWART THWARTS THY THYME THYMINE THYMUS THYROID
THYSELF TIARA TIARAS TIBIA TIBIAE TIBIAL TIC TICK TICKED TICKER TICKERS TICKET TICKETS TICKING
TICKLE TICKLED TICKLER TICKLES TICKS TICS TIDAL TIDALLY TIDBIT TIDBITS TIDDLER TIDDLY TIDE TIDED
TIDES TIDEWAY TIDIED TIDIER TIDIES TIDIEST TIDILY TIDING TIDINGS TIDY TIDYING TIE TIEBACK TIED
TIEPIN TIEPINS TIER TIERED TIERS TIES TIFF TIFFED TIFFING TIFFS TIGER TIGERS TIGHT TIGHTEN TIGHTER
TIGHTLY TIGHTS TIGRESS TIL TILDE TILDES TILE TILED TILER TILERS TILES TILING TILL TILLAGE TILLED
TILLER TILLERS TILLING TILLS TILT TILTED TILTING TILTS TIMBER TIMBERS TIMBRE TIMBREL TIMBRES TIME
TIMED TIMELY TIMEOUT TIMER TIMERS TIMES TIMID TIMIDER TIMIDLY TIMING TIMINGS TIMOTHY TIMPANI TIN
TINDER TINE TINES TINFOIL TING TINGE TINGED TINGES TINGING TINGLE TINGLED TINGLES TINGLY TINGS
TINIER TINIEST TINKER TINKERS TINKLE TINKLED TINKLES TINNED TINNIER TINNING TINNY TINPOT TINS TINSEL
TINSELS TINT TINTED TINTING TINTS TINTYPE TINWARE TINY TIP TIPPED TIPPER TIPPERS TIPPET TIPPETS
TIPPEX TIPPING TIPPLE TIPPLED TIPPLER TIPPLES TIPS TIPSIER TIPSILY TIPSTER TIPSY TIPTOE TIPTOED
TIPTOES TIPTOP TIPTOPS TIRADE TIRADES TIRE TIRED TIREDER TIREDLY TIRES TIRING TISSUE TISSUES
TITAN TITANIC TITANS TITCH TITCHES TITCHY TITHE TITHED TITHER TITHERS TITHES TITHING TITIAN TITLE
TITLED TITLES TITLING TITLIST TITMICE TITTER TITTERS TITTLE TITTLES TITULAR TIZZ TIZZIES TIZZY
TO TOAD TOADIED TOADIES TOADS TOADY TOAST TOASTED TOASTER TOASTS TOASTY TOBACCO TOCCATA TOCSIN
TOCSINS TODAY TODDIES TODDLE TODDLED TODDLER TODDLES TODDY TOE TOECAP TOECAPS TOED TOEHOLD TOEING
TOENAIL TOERAG TOERAGS TOES TOFF TOFFEE TOFFEES TOFFS TOFU TOG TOGA TOGAED TOGAS TOGGED TOGGING
TOGGLE TOGGLED TOGGLES TOGS TOIL TOILED TOILER TOILERS TOILET TOILETS TOILING TOILS TOKE TOKED TOKEN
TOKENS TOKES TOKING TOLD TOLE TOLL TOLLED TOLLING TOLLS TOLLWAY TOLUENE TOM TOMATO TOMB TOMBED
TOMBING TOMBOLA TOMBOY TOMBOYS TOMBS TOMCAT TOMCATS TOME TOMES TOMS TOMTIT TOMTITS TON TONAL TONALLY
TONE TONEARM TONED TONER TONERS TONES TONG TONGED TONGING TONGS TONGUE TONGUED TONGUES TONIC TONICS
TONIER TONIEST TONIGHT TONING TONNAGE TONNE TONNES TONS TONSIL TONSILS TONSURE TONY TOO TOOK TOOL
TOOLBAR TOOLBOX TOOLED TOOLING TOOLKIT TOOLS TOOT TOOTED TOOTER TOOTERS TOOTH TOOTHED TOOTHY TOOTING
TOOTLE TOOTLED TOOTLES TOOTS TOOTSIE TOP TOPAZ TOPAZES TOPCOAT TOPEE TOPEES TOPI TOPIARY TOPIC
TOPICAL TOPICS TOPKNOT TOPLESS TOPMAST TOPMOST TOPPED TOPPER TOPPERS TOPPING TOPPLE TOPPLED TOPPLES
TOPS TOPSAIL TOPSIDE TOPSOIL TOPSPIN TOQUE TOQUES TOR TORCH TORCHED TORCHES TORE TORMENT TORN
TORNADO TORPEDO TORPID TORPOR TORQUE TORQUED TORQUES TORRENT TORRID TORS TORSION TORSO TORSOS TORT
TORTE TORTES TORTONI TORTS TORTURE TORUS TOSH TOSS TOSSED TOSSES TOSSING TOSSUP
TOSSUPS TOT TOTAL TOTALED TOTALLY TOTALS TOTE TOTED TOTEM TOTEMIC TOTEMS TOTES TOTING TOTS TOTTED
TOTTER TOTTERS TOTTING TOUCAN TOUCANS TOUCH TOUCHE TOUCHED TOUCHES TOUCHY TOUGH TOUGHED TOUGHEN
TOUGHER TOUGHIE TOUGHLY TOUGHS TOUPEE TOUPEES TOUR TOURED TOURING TOURISM TOURIST TOURNEY TOURS
TOUSLE TOUSLED TOUSLES TOUT TOUTED TOUTING TOUTS TOW TOWARD TOWARDS TOWBOAT TOWED TOWEL TOWELED
TOWELS TOWER TOWERED TOWERS TOWHEAD TOWHEE TOWHEES TOWING TOWLINE TOWN TOWNEE TOWNEES TOWNIE TOWNIES
TOWNS TOWPATH TOWROPE TOWS TOXEMIA TOXIC TOXIN TOXINS TOY TOYBOY TOYBOYS TOYED TOYING TOYS TRACE
TRACED TRACER TRACERS TRACERY TRACES TRACHEA TRACING TRACK TRACKED TRACKER TRACKS TRACT TRACTOR
TRACTS TRAD TRADE TRADED TRADER TRADERS TRADES TRADING TRADUCE TRAFFIC TRAGEDY TRAGIC TRAIL TRAILED
TRAILER TRAILS TRAIN TRAINED TRAINEE TRAINER TRAINS TRAIPSE TRAIT TRAITOR TRAITS TRAM TRAMCAR
TRAMMED TRAMMEL TRAMP TRAMPED TRAMPER TRAMPLE TRAMPS TRAMS TRAMWAY TRANCE TRANCES TRANCHE TRANS
TRANSIT TRANSOM TRAP TRAPEZE TRAPPED TRAPPER TRAPS TRASH TRASHED TRASHES TRASHY TRAUMA TRAUMAS
TRAVAIL TRAVEL TRAVELS TRAWL TRAWLED TRAWLER TRAWLS TRAY TRAYS TREACLE TREACLY TREAD TREADLE TREADS
TREAS TREASON TREAT TREATED TREATS TREATY TREBLE TREBLED TREBLES TREE TREED TREEING TREES TREETOP
TREFOIL TREK TREKKED TREKKER TREKS TRELLIS TREMBLE TREMOLO TREMOR TREMORS TRENCH TREND TRENDED
TRENDS TRENDY TRESS TRESSES TRESTLE TREWS TREY TREYS TRIAD TRIADS TRIAGE TRIAL TRIALED TRIALS TRIBAL
TRIBE TRIBES TRIBUNE TRIBUTE TRICE TRICEPS TRICK TRICKED TRICKLE TRICKS TRICKY TRIDENT TRIED TRIER
TRIERS TRIES TRIFLE TRIFLED TRIFLER TRIFLES TRIG TRIGGER TRIKE TRIKES TRILBY TRILL TRILLED TRILLS
TRILOGY TRIM TRIMLY TRIMMED TRIMMER TRIMS TRINITY TRINKET TRIO TRIOS TRIP TRIPE TRIPLE TRIPLED
TRIPLES TRIPLET TRIPLEX TRIPLY TRIPOD TRIPODS TRIPOS TRIPPED TRIPPER TRIPS TRIREME TRISECT TRITE
TRITELY TRITER TRITEST TRITIUM TRITON TRIUMPH TRIVET TRIVETS TRIVIA TRIVIAL TRIVIUM TROCHEE TROD
TRODDEN TROIKA TROIKAS TROLL TROLLED TROLLEY TROLLOP TROLLS TROMP TROMPED TROMPS TRON TRONS TROOP
TROOPED TROOPER TROOPS TROPE TROPES TROPHY TROPIC TROPICS TROPISM TROT TROTH TROTS TROTTED TROTTER
TROUBLE TROUGH TROUGHS TROUNCE TROUPE TROUPED TROUPER TROUPES TROUSER TROUT TROUTS TROVE TROVES TROW
TROWED TROWEL TROWELS TROWING TROWS TROY TROYS TRUANCY TRUANT TRUANTS TRUCE TRUCES TRUCK TRUCKED
TRUCKER TRUCKLE TRUCKS TRUDGE TRUDGED TRUDGES TRUE TRUED TRUER TRUES TRUEST TRUFFLE TRUG TRUGS
TRUING TRUISM TRUISMS TRULY TRUMP TRUMPED TRUMPET TRUMPS TRUNDLE TRUNK TRUNKS TRUSS TRUSSED TRUSSES
TRUST TRUSTED TRUSTEE TRUSTS TRUSTY TRUTH TRUTHS TRY TRYING TRYOUT TRYOUTS TRYST TRYSTED TRYSTS TSAR
TSARS TSETSE TSETSES TSUNAMI TUB TUBA TUBAL TUBAS TUBBIER TUBBY TUBE TUBED TUBER TUBERS TUBES TUBFUL
TUBFULS TUBING TUBS TUBULAR TUBULE TUBULES TUCK TUCKED TUCKER TUCKERS TUCKING TUCKS TUFT TUFTED
TUFTER TUFTERS TUFTING TUFTS TUG TUGBOAT TUGGED TUGGING TUGS TUITION TULIP TULIPS TULLE TUM TUMBLE
TUMBLED TUMBLER TUMBLES TUMBREL TUMID TUMMIES TUMMY TUMOR TUMORS TUMOUR TUMOURS TUMS TUMULT TUMULTS
TUN TUNA TUNAS TUNDRA TUNDRAS TUNE TUNED TUNEFUL TUNER TUNERS TUNES TUNEUP TUNEUPS TUNIC TUNICS
TUNING TUNNEL TUNNELS TUNNIES TUNNY TUNS TUPLE TUPLES TUQUE TUQUES TURBAN TURBANS TURBID TURBINE
TURBO TURBOS TURBOT TURBOTS TUREEN TUREENS TURF TURFED TURFING TURFS TURFY TURGID TURKEY
TURKEYS TURMOIL TURN TURNED TURNER TURNERS TURNING TURNIP TURNIPS TURNKEY TURNOFF TURNOUT TURNS
TURPS TURRET TURRETS TURTLE TURTLES TUSH TUSHES TUSK TUSKED TUSKS TUSSLE TUSSLED TUSSLES TUSSOCK TUT
TUTOR TUTORED TUTORS TUTS TUTTED TUTTI TUTTING TUTTIS TUTU TUTUS TUX TUXEDO TUXEDOS TUXES TWADDLE
TWAIN TWANG TWANGED TWANGS TWANGY TWAS TWEAK TWEAKED TWEAKS TWEE TWEED TWEEDS TWEEDY TWEEN TWEET
TWEETED TWEETER TWEETS TWELFTH TWELVE TWELVES TWENTY TWERK TWERKED TWERKS TWERP TWERPS TWICE TWIDDLE
TWIDDLY TWIG TWIGGED TWIGGY TWIGS TWILIT TWILL TWILLED TWIN TWINE TWINED TWINER TWINERS TWINES
TWINGE TWINGED TWINGES TWINING TWINK TWINKLE TWINKLY TWINKS TWINNED TWINS TWINSET TWIRL TWIRLED
TWIRLER TWIRLS TWIRLY TWIST TWISTED TWISTER TWISTS TWISTY TWIT TWITCH TWITCHY TWITS TWITTED TWITTER
TWIXT TWO TWOFER TWOFERS TWOFOLD TWOS TWOSOME TYCOON TYCOONS TYING TYKE TYKES TYMPANI TYPE TYPED
TYPES TYPESET TYPHOID TYPHOON TYPHUS TYPICAL TYPIFY TYPING TYPIST TYPISTS TYPO TYPOS TYRANNY TYRANT
TYRANTS TYRE TYRES TYRO TYROS
UDDER UDDERS UDON UFOLOGY UGH UGLIER UGLIEST UGLY UH UKASE UKASES UKULELE ULCER ULCERS ULNA ULNAE
ULNAR ULSTER ULSTERS ULTIMO ULTRA ULTRAS ULULATE UM UMBEL UMBELS UMBER UMBRA UMBRAGE UMBRAS UMIAK
UMIAKS UMLAUT UMLAUTS UMP UMPED UMPING UMPIRE UMPIRED UMPIRES UMPS UMPTEEN UNABLE UNAIDED UNALIKE
UNARMED UNASKED UNAWARE UNBAKED UNBAR UNBARS UNBEND UNBENDS UNBENT UNBID UNBIND UNBINDS UNBLOCK
UNBOLT UNBOLTS UNBORN UNBOSOM UNBOUND UNBOWED UNCANNY UNCAP UNCAPS UNCASED UNCHAIN UNCIAL UNCIVIL
UNCLAD UNCLASP UNCLE UNCLEAN UNCLEAR UNCLES UNCLOAK UNCLOG UNCLOGS UNCOIL UNCOILS UNCOOL UNCORK
UNCORKS UNCOUTH UNCOVER UNCROSS UNCTION UNCURED UNCURL UNCURLS UNCUT UNDATED UNDER UNDERGO UNDID
UNDIES UNDO UNDOES UNDOING UNDONE UNDRESS UNDUE UNDULY UNDYING UNEARTH UNEASE UNEASY UNEATEN UNEQUAL
UNEVEN UNFAIR UNFAZED UNFED UNFIT UNFITS UNFIX UNFIXED UNFIXES UNFOLD UNFOLDS UNFROCK UNFROZE
UNFUNNY UNFURL UNFURLS UNGLUED UNGODLY UNGUENT UNHAND UNHANDS UNHANDY UNHAPPY UNHEARD UNHINGE
UNHITCH UNHOLY UNHOOK UNHOOKS UNHORSE UNHURT UNI UNICORN UNIFIED UNIFIES UNIFORM UNIFY UNION UNIONS
UNIQUE UNIQUER UNIS UNISEX UNISON UNIT UNITARY UNITE UNITED UNITES UNITIES UNITING UNITIZE UNITS
UNITY UNJUST UNKEMPT UNKIND UNKNOWN UNLACE UNLACED UNLACES UNLADEN UNLATCH UNLEARN UNLEASH UNLESS
UNLIKE UNLINED UNLIT UNLOAD UNLOADS UNLOCK UNLOCKS UNLOOSE UNLOVED UNLUCKY UNMADE UNMAKE UNMAKES
UNMAN UNMANLY UNMANS UNMASK UNMASKS UNMEANT UNMET UNMIXED UNMORAL UNMOVED UNNAMED UNNERVE UNPACK
UNPACKS UNPAID UNPAVED UNPICK UNPICKS UNPIN UNPINS UNPLUG UNPLUGS UNQUIET UNQUOTE UNRATED UNRAVEL
UNREAD UNREADY UNREAL UNREEL UNREELS UNREST UNRIPE UNRIPER UNROLL UNROLLS UNRULY UNSAFE UNSAFER
UNSAID UNSAVED UNSAY UNSAYS UNSCREW UNSEAL UNSEALS UNSEAT UNSEATS UNSEEN UNSENT UNSET UNSHOD UNSHORN
UNSNAP UNSNAPS UNSNARL UNSOLD UNSOUND UNSPENT UNSTOP UNSTOPS UNSTRAP UNSTUCK UNSUNG UNSURE UNTAMED
UNTIDY UNTIE UNTIED UNTIES UNTIL UNTO UNTOLD UNTRIED UNTROD UNTRUE UNTRUER UNTRULY UNTRUTH UNTWIST
UNTYING UNUSED UNUSUAL UNVEIL UNVEILS UNWAGED UNWARY UNWED UNWELL UNWIND UNWINDS UNWISE UNWISER
UNWORN UNWOUND UNWOVEN UNWRAP UNWRAPS UNYOKE UNYOKED UNYOKES UNZIP UNZIPS UP UPBEAT UPBEATS UPBRAID
UPCHUCK UPDATE UPDATED UPDATER UPDATES UPDRAFT UPEND UPENDED UPENDS UPFRONT UPGRADE UPHELD UPHILL
UPHILLS UPHOLD UPHOLDS UPKEEP UPLAND UPLANDS UPLIFT UPLIFTS UPLOAD UPLOADS UPON UPPED UPPER UPPERS
UPPING UPPISH UPPITY UPRAISE UPREAR UPREARS UPRIGHT UPRIVER UPROAR UPROARS UPROOT UPROOTS UPS
UPSCALE UPSET UPSETS UPSHOT UPSHOTS UPSIDE UPSIDES UPSILON UPSTAGE UPSTART UPSTATE UPSURGE UPSWING
UPTAKE UPTAKES UPTEMPO UPTICK UPTICKS UPTIGHT UPTOWN UPTREND UPTURN UPTURNS UPWARD UPWARDS UPWIND
URACIL URANIUM URBAN URBANE URBANER URCHIN URCHINS UREA UREMIA UREMIC URETER URETERS URETHRA URGE
URGED URGENCY URGENT URGES URGING URIC URINAL URINALS URINARY URINATE URINE URN URNS UROLOGY URSINE
US USABLE USAGE USAGES USE USED USEFUL USELESS USER USERS USES USHER USHERED USHERS USING USUAL
USUALLY USURER USURERS USURP USURPED USURPER USURPS USURY UTENSIL UTERI UTERINE UTERUS UTILISE
UTILITY UTILIZE UTMOST UTOPIA UTOPIAS UTTER UTTERED UTTERLY UTTERS UVULA UVULAR UVULARS UVULAS
VAC VACANCY VACANT VACATE VACATED VACATES VACCINE VACS VACUITY VACUOLE VACUOUS VACUUM VACUUMS VAGARY
VAGINA VAGINAE VAGINAL VAGINAS VAGRANT VAGUE VAGUELY VAGUER VAGUEST VAIN VAINER VAINEST VAINLY
VALANCE VALE VALENCE VALENCY VALES VALET VALETED VALETS VALIANT VALID VALIDLY VALISE VALISES VALLEY
VALLEYS VALOR VALOUR VALUATE VALUE VALUED VALUER VALUERS VALUES VALUING VALVE VALVED VALVES VALVING
VAMOOSE VAMP VAMPED VAMPING VAMPIRE VAMPS VAN VANDAL VANDALS VANE VANES VANILLA VANISH VANITY VANNED
VANNING VANS VANTAGE VAPE VAPED VAPES VAPID VAPIDLY VAPING VAPOR VAPORS VAPORY VAPOUR VAPOURS
VAPOURY VAQUERO VARIANT VARIATE VARIED VARIES VARIETY VARIOUS VARLET VARLETS VARMINT VARNISH VARS
VARSITY VARY VARYING VASE VASES VASSAL VASSALS VAST VASTER VASTEST VASTLY VASTS VAT VATS VATTED
VATTING VAULT VAULTED VAULTER VAULTS VAUNT VAUNTED VAUNTS VEAL VECTOR VECTORS VEEJAY VEEJAYS VEEP
VEEPS VEER VEERED VEERING VEERS VEG VEGAN VEGANS VEGES VEGGED VEGGES VEGGIE VEGGIES VEGGING VEHICLE
VEIL VEILED VEILING VEILS VEIN VEINED VEINING VEINS VELA VELAR VELARS VELD VELDS VELLUM VELOUR
VELOURS VELUM VELVET VELVETY VENAL VENALLY VEND VENDED VENDING VENDOR VENDORS VENDS VENEER VENEERS
VENIAL VENISON VENOM VENOUS VENT VENTED VENTING VENTRAL VENTS VENTURE VENUE VENUES VERANDA VERB
VERBAL VERBALS VERBENA VERBOSE VERBS VERDANT VERDICT VERDURE VERGE VERGED VERGER VERGERS VERGES
VERGING VERIER VERIEST VERIFY VERILY VERITY VERMIN VERNAL VERNIER VERRUCA VERSA VERSE VERSED VERSES
VERSIFY VERSING VERSION VERSO VERSOS VERSUS VERT VERTEX VERTIGO VERVE VERY VESICLE VESPER VESPERS
VESSEL VESSELS VEST VESTAL VESTALS VESTED VESTIGE VESTING VESTRY VESTS VET VETCH VETCHES VETERAN
VETO VETOED VETOES VETOING VETS VETTED VETTING VEX VEXED VEXES VEXING VIA VIABLE VIABLY VIADUCT VIAL
VIALS VIAND VIANDS VIBE VIBES VIBRANT VIBRATE VIBRATO VICAR VICARS VICE VICED VICEROY VICES VICING
VICIOUS VICTIM VICTIMS VICTOR VICTORS VICTORY VICTUAL VICUNA VICUNAS VIDEO VIDEOED VIDEOS VIE VIED
VIES VIEW VIEWED VIEWER VIEWERS VIEWING VIEWS VIGIL VIGILS VIGOR VIGOUR VIKING VIKINGS VILE VILELY
VILER VILEST VILIFY VILLA VILLAGE VILLAIN VILLAS VILLEIN VILLI VILLUS VIM VINE VINEGAR VINES VINO
VINOUS VINTAGE VINTNER VINYL VINYLS VIOL VIOLA VIOLAS VIOLATE VIOLENT VIOLET VIOLETS VIOLIN VIOLINS
VIOLIST VIOLS VIPER VIPERS VIRAGO VIRAL VIREO VIREOS VIRGIN VIRGINS VIRGULE VIRILE VIRTUAL VIRTUE
VIRTUES VIRUS VIRUSES VISA VISAED VISAGE VISAGES VISAING VISAS VISCERA VISCID VISCOSE VISCOUS VISCUS
VISE VISED VISES VISIBLE VISIBLY VISING VISION VISIONS VISIT VISITED VISITOR VISITS VISOR VISORS
VISTA VISTAS VISUAL VISUALS VITA VITAE VITAL VITALLY VITALS VITAMIN VITIATE VITRIFY VITRINE VITRIOL
VITTLES VIVA VIVACE VIVARIA VIVAS VIVID VIVIDER VIVIDLY VIVIFY VIXEN VIXENS VIZ VIZIER VIZIERS VOCAB
VOCABLE VOCAL VOCALIC VOCALLY VOCALS VODKA VODKAS VOGUE VOGUES VOGUISH VOICE VOICED VOICES VOICING
VOID VOIDED VOIDING VOIDS VOILA VOILE VOLCANO VOLE VOLES VOLLEY VOLLEYS VOLS VOLT VOLTAGE VOLTAIC
VOLTS VOLUBLE VOLUBLY VOLUME VOLUMES VOLUTE VOLUTES VOMIT VOMITED VOMITS VOODOO VOODOOS VORTEX
VOTARY VOTE VOTED VOTER VOTERS VOTES VOTING VOTIVE VOUCH VOUCHED VOUCHER VOUCHES VOW VOWED VOWEL
VOWELS VOWING VOWS VOYAGE VOYAGED VOYAGER VOYAGES VOYEUR VOYEURS VULGAR VULPINE VULTURE VULVA VULVAE
VYING
WABBIT WABBITS WACK WACKER WACKEST WACKIER WACKO WACKOS WACKS WACKY WAD WADDED WADDING WADDLE
WADDLED WADDLES WADE WADED WADER WADERS WADES WADGE WADGES WADI WADING WADIS WADS WAFER WAFERS
WAFFLE WAFFLED WAFFLER WAFFLES WAFT WAFTED WAFTING WAFTS WAG WAGE WAGED WAGER WAGERED WAGERER WAGERS
WAGES WAGGED WAGGERY WAGGING WAGGISH WAGGLE WAGGLED WAGGLES WAGING WAGON WAGONER WAGONS WAGS WAGTAIL
WAIF WAIFS WAIL WAILED WAILER WAILERS WAILING WAILS WAIN WAINS WAIST WAISTS WAIT WAITED WAITER
WAITERS WAITING WAITS WAIVE WAIVED WAIVER WAIVERS WAIVES WAIVING WAKE WAKED WAKEFUL WAKEN WAKENED
WAKENS WAKES WAKING WAKINGS WALDO WALDOES WALDOS WALE WALED WALES WALING WALK WALKED WALKER WALKERS
WALKIES WALKING WALKOUT WALKS WALKWAY WALL WALLABY WALLAH WALLAHS WALLED WALLET WALLETS WALLEYE
WALLIES WALLING WALLOP WALLOPS WALLOW WALLOWS WALLS WALLY WALNUT WALNUTS WALRUS WALTZ WALTZED
WALTZER WALTZES WAMPUM WAN WAND WANDER WANDERS WANDS WANE WANED WANES WANGLE WANGLED WANGLER WANGLES
WANING WANLY WANNA WANNABE WANNER WANNESS WANNEST WANT WANTED WANTING WANTON WANTONS WANTS WAPITI
WAPITIS WAR WARBLE WARBLED WARBLER WARBLES WARD WARDED WARDEN WARDENS WARDER WARDERS WARDING WARDS
WARE WARES WAREZ WARFARE WARHEAD WARIER WARIEST WARILY WARLIKE WARLOCK WARLORD WARM WARMED WARMER
WARMERS WARMEST WARMING WARMISH WARMLY WARMS WARMTH WARN WARNED WARNING WARNS WARP WARPATH WARPED
WARPING WARPS WARRANT WARRED WARREN WARRENS WARRING WARRIOR WARS WARSHIP WART WARTHOG WARTIER
WARTIME WARTS WARTY WARY WAS WASABI WASH WASHED WASHER WASHERS WASHES WASHIER WASHING WASHOUT
WASHRAG WASHTUB WASHY WASP WASPISH WASPS WASSAIL WAST WASTAGE WASTE WASTED WASTER WASTERS WASTES
WASTING WASTREL WATCH WATCHED WATCHER WATCHES WATER WATERED WATERS WATERY WATT WATTAGE WATTLE
WATTLED WATTLES WATTS WAVE WAVED WAVELET WAVER WAVERED WAVERER WAVERS WAVES WAVIER WAVIEST WAVING
WAVY WAX WAXED WAXEN WAXES WAXIER WAXIEST WAXING WAXWING WAXWORK WAXY WAY WAYBILL WAYLAID WAYLAY
WAYLAYS WAYS WAYSIDE WAYWARD WAZOO WAZOOS WE WEAK WEAKEN WEAKENS WEAKER WEAKEST WEAKLY WEAL WEALS
WEALTH WEALTHY WEAN WEANED WEANING WEANS WEAPON WEAPONS WEAR WEARER WEARERS WEARIED WEARIER WEARIES
WEARILY WEARING WEARS WEARY WEASEL WEASELS WEATHER WEAVE WEAVED WEAVER WEAVERS WEAVES WEAVING WEB
WEBBED WEBBING WEBCAM WEBCAMS WEBCAST WEBFEET WEBFOOT WEBINAR WEBLOG WEBLOGS WEBPAGE WEBS WEBSITE
WED WEDDED WEDDER WEDDING WEDGE WEDGED WEDGES WEDGIE WEDGIES WEDGING WEDLOCK WEDS WEE WEED WEEDED
WEEDER WEEDERS WEEDIER WEEDING WEEDS WEEDY WEEING WEEK WEEKDAY WEEKEND WEEKLY WEEKS WEEN WEENED
WEENIE WEENIER WEENIES WEENING WEENS WEENSY WEENY WEEP WEEPER WEEPERS WEEPIE WEEPIER WEEPIES WEEPING
WEEPS WEEPY WEER WEES WEEST WEEVIL WEEVILS WEFT WEFTS WEIGH WEIGHED WEIGHS WEIGHT WEIGHTS WEIGHTY
WEIR WEIRD WEIRDER WEIRDIE WEIRDLY WEIRDO WEIRDOS WEIRS WELCOME WELD WELDED WELDER WELDERS WELDING
WELDS WELFARE WELKIN WELL WELLED WELLIE WELLIES WELLING WELLS WELLY WELSH WELSHED WELSHER WELSHES
WELT WELTED WELTER WELTERS WELTING WELTS WEN WENCH WENCHES WEND WENDED WENDING WENDS WENS WENT WEPT
WERE WEST WESTERN WET WETLAND WETLY WETNESS WETS WETTER WETTERS WETTEST WETTING WETWARE WHACK
WHACKED WHACKER WHACKS WHALE WHALED WHALER WHALERS WHALES WHALING WHAM WHAMMED WHAMMY WHAMS WHARF
WHARVES WHAT WHATNOT WHATS WHATSIT WHEAL WHEALS WHEAT WHEATEN WHEE WHEEDLE WHEEL WHEELED WHEELER
WHEELIE WHEELS WHEEZE WHEEZED WHEEZES WHEEZY WHELK WHELKED WHELKS WHELM WHELMED WHELMS WHELP WHELPED
WHELPS WHEN WHENCE WHENS WHERE WHEREAS WHEREAT WHEREBY WHEREIN WHEREOF WHEREON WHERES WHERETO WHERRY
WHET WHETHER WHETS WHETTED WHEW WHEY WHICH WHIFF WHIFFED WHIFFS WHILE WHILED WHILES WHILING WHILOM
WHILST WHIM WHIMPER WHIMS WHIMSY WHINE WHINED WHINER WHINERS WHINES WHINGE WHINGED WHINGER WHINGES
WHINIER WHINING WHINNY WHINY WHIP WHIPPED WHIPPER WHIPPET WHIPS WHIPSAW WHIR WHIRL WHIRLED WHIRLS
WHIRRED WHIRS WHISK WHISKED WHISKER WHISKEY WHISKS
WHISKY WHISKYS WHISPER WHIST WHISTLE WHIT WHITE WHITED
WHITEN WHITENS WHITER WHITES WHITEST WHITHER WHITING WHITISH WHITS WHITTLE WHIZ
WHIZKID WHIZZED WHIZZES WHO WHOA WHOEVER WHOLE WHOLES WHOLLY WHOM WHOOP WHOOPED WHOOPEE WHOOPER
WHOOPS WHOOSH WHOP WHOPPED WHOPPER WHOPS WHORL WHORLED WHORLS WHOSE WHOSO WHUP WHUPPED WHUPS WHY
WHYS WICK WICKED WICKER WICKERS WICKET WICKETS WICKS WIDE WIDELY WIDEN WIDENED WIDENER WIDENS WIDER
WIDEST WIDGET WIDGETS WIDOW WIDOWED WIDOWER WIDOWS WIDTH WIDTHS WIELD WIELDED WIELDER WIELDS WIENER
WIENERS WIENIE WIENIES WIFE WIFELY WIG WIGEON WIGGED WIGGING WIGGLE WIGGLED WIGGLER WIGGLES WIGGLY
WIGHT WIGHTS WIGLET WIGLETS WIGS WIGWAG WIGWAGS WIGWAM WIGWAMS WIKI WIKIS WILD WILDCAT WILDER
WILDEST WILDLY WILDS WILE WILED WILES WILIER WILIEST WILING WILL WILLED WILLFUL WILLIES WILLING
WILLOW WILLOWS WILLOWY WILLS WILLY WILT WILTED WILTING WILTS WILY WIMP WIMPED WIMPIER WIMPING
WIMPISH WIMPLE WIMPLED WIMPLES WIMPS WIMPY WIN WINCE WINCED WINCES WINCH WINCHED WINCHES WINCING
WIND WINDBAG WINDED WINDER WINDERS WINDIER WINDILY WINDING WINDOW WINDOWS WINDROW WINDS WINDUP
WINDUPS WINDY WINE WINED WINERY WINES WING WINGED WINGER WINGERS WINGING WINGNUT WINGS WINGTIP
WINIER WINIEST WINING WINK WINKED WINKER WINKERS WINKING WINKLE WINKLED WINKLES WINKS WINNER WINNERS
WINNING WINNOW WINNOWS WINO WINOS WINS WINSOME WINTER WINTERS WINTRY WINY WIPE WIPED WIPER WIPERS
WIPES WIPING WIRE WIRED WIREDS WIRES WIRETAP WIRIER WIRIEST WIRING WIRY WISDOM WISE WISED WISEGUY
WISELY WISER WISES WISEST WISH WISHED WISHER WISHERS WISHES WISHFUL WISHING WISING WISP WISPIER
WISPS WISPY WIST WISTFUL WIT WITCH WITCHED WITCHES WITH WITHAL WITHE WITHED WITHER WITHERS WITHES
WITHIN WITHING WITHOUT WITLESS WITNESS WITS WITTED WITTER WITTERS WITTIER WITTILY WITTING WITTY WIVE
WIVED WIVES WIVING WIZ WIZARD WIZARDS WIZENED WKLY WOAD WOBBLE WOBBLED WOBBLES WOBBLY WODGE WODGES
WOE WOEFUL WOES WOK WOKE WOKEN WOKS WOLD WOLDS WOLF WOLFED WOLFING WOLFISH WOLFRAM WOLFS WOLVES
WOMAN WOMANLY WOMB WOMBAT WOMBATS WOMBLE WOMBLES WOMBS WOMEN WON WONDER WONDERS WONK WONKIER WONKS
WONKY WONT WONTED WOO WOOD WOODCUT WOODED WOODEN WOODIER WOODIES WOODING WOODLOT WOODMAN WOODMEN
WOODS WOODSY WOODY WOOED WOOER WOOERS WOOF WOOFED WOOFER WOOFERS WOOFING WOOFS WOOING WOOL WOOLEN
WOOLENS WOOLLY WOOS WOOZIER WOOZILY WOOZY WORD WORDAGE WORDED WORDIER WORDILY WORDING WORDS WORDY
WORE WORK WORKDAY WORKED WORKER WORKERS WORKING WORKMAN WORKMEN WORKOUT WORKS WORKSHY WORKTOP WORKUP
WORKUPS WORLD WORLDLY WORLDS WORM WORMED WORMIER WORMING WORMS WORMY WORN WORRIED WORRIER WORRIES
WORRY WORSE WORSEN WORSENS WORSHIP WORST WORSTED WORSTS WORT WORTH WORTHY WOT WOTCHA WOULD WOULDS
WOULDST WOUND WOUNDED WOUNDER WOUNDS WOVE WOVEN WOW WOWED WOWING WOWS WRACK WRACKED WRACKS WRAITH
WRAITHS WRANGLE WRAP WRAPPED WRAPPER WRAPS WRASSE WRASSES WRATH WREAK WREAKED WREAKS WREATH WREATHE
WREATHS WRECK WRECKED WRECKER WRECKS WREN WRENCH WRENS WREST WRESTED WRESTLE WRESTS WRETCH WRIGGLE
WRIGGLY WRIGHT WRIGHTS WRING WRINGER WRINGS WRINKLE WRINKLY WRIST WRISTS WRIT WRITE WRITER WRITERS
WRITES WRITHE WRITHED WRITHES WRITING WRITS WRITTEN WRONG WRONGED WRONGER WRONGLY WRONGS WROTE WROTH
WROUGHT WRUNG WRY WRYER WRYEST WRYLY WRYNESS WURST WURSTS WUSS WUSSES WUSSIER WUSSIES WUSSY
XENON XEROX XEROXED XEROXES XIS XREFS XTERM XYLEM
YACHT YACHTED YACHTS YAHOO YAHOOS YAK YAKKED YAKKING YAKS YAM YAMMER YAMMERS YAMS YANG YANK YANKED
YANKING YANKS YAP YAPPED YAPPING YAPS YARD YARDAGE YARDARM YARDMAN YARDMEN YARDS YARN YARNS YARROW
YASHMAK YAW YAWED YAWING YAWL YAWLS YAWN YAWNED YAWNER YAWNERS YAWNING YAWNS YAWS YAY YE YEA YEAH
YEAHS YEAR YEARLY YEARN YEARNED YEARNS YEARS YEAS YEAST YEASTS YEASTY YEGG YEGGS YELL YELLED YELLING
YELLOW YELLOWS YELLOWY YELLS YELP YELPED YELPING YELPS YEN YENS YEOMAN YEOMEN YEP YEPS YER YES YESES
YESHIVA YESSED YESSING YEST YET YETI YETIS YEW YEWS YIELD YIELDED YIELDS YIKES YIN YIP YIPE YIPPED
YIPPEE YIPPING YIPS YO YOB YOBBO YOBBOS YOBS YODEL YODELED YODELER YODELS YOGA YOGI YOGIC YOGIS
YOGURT YOGURTS YOKE YOKED YOKEL YOKELS YOKES YOKING YOLK YOLKED YOLKS YON YONDER YONKS YORE YOU
YOUNG YOUNGER YOUR YOURS YOUS YOUTH YOUTHS YOW YOWL YOWLED YOWLING YOWLS YTTRIUM YUAN YUCCA YUCCAS
YUCK YUCKIER YUCKY YUK YUKKED YUKKING YUKKY YUKS YULE YUM YUMMIER YUMMY YUP YUPPIE YUPPIES YUPPIFY
YUPS YURT YURTS
ZANIER ZANIES ZANIEST ZANY ZAP ZAPPED ZAPPER ZAPPERS ZAPPING ZAPPY ZAPS ZEAL ZEALOT ZEALOTS ZEALOUS
ZEBRA ZEBRAS ZEBU ZEBUS ZED ZEDS ZEN ZENITH ZENITHS ZENNED ZENS ZEPHYR ZEPHYRS ZERO ZEROED ZEROES
ZEROING ZEROS ZEROTH ZEST ZESTFUL ZESTIER ZESTS ZESTY ZETA ZETAS ZIGZAG ZIGZAGS ZILCH ZILLION ZINC
ZINCKED ZINCS ZINE ZINES ZING ZINGED ZINGER ZINGERS ZINGIER ZINGING ZINGS ZINGY ZINNIA ZINNIAS ZIP
ZIPPED ZIPPER ZIPPERS ZIPPIER ZIPPING ZIPPY ZIPS ZIRCON ZIRCONS ZIT ZITHER ZITHERS ZITS ZLOTIES
ZLOTY ZLOTYS ZODIAC ZODIACS ZOMBIE ZOMBIES ZONAL ZONALLY ZONE ZONED ZONES ZONING ZONKED ZOO ZOOLOGY
ZOOM ZOOMED ZOOMING ZOOMS ZOOS ZORCH ZOUNDS ZYDECO ZYGOTE ZYGOTES ZYGOTIC ZYMURGY

# The words that never get a hint, in lower case. Single letters are small too.

# Prepositions
av bak bakom blant etter for foran forbi fra før gjennom hos ifra ifølge igjennom imellom imot inn
innen innenfor inni innom inntil inklusive langs med mellom mot nedenfor nær om omkring opp oppå
ovenfor over overfor per pga pr på rundt siden til tross under unntatt ut uten utenfor utenom utfra
utover ved vedrørende via angående iht ihht

# Conjunctions
og eller men samt både enten verken hverken at da dersom enn fordi hvis idet mens når så som skjønt
slik

# Articles
en ei et den det de

# Pronouns
jeg meg du deg han ham hun henne hen vi oss dere dem seg man selv hverandre
min mi mitt mine din di ditt dine hans hennes dens dets sin si sitt sine vår vårt våre deres
denne dette disse slikt slike sånn sånt sånne samme egen eget egne annen annet andre
all alt alle begge hver hvert enhver ethvert ingen intet ingenting noe noen
hva hvem hvilken hvilket hvilke

# Number words
null én ett to tre fire fem seks sju syv åtte ni ti elleve tolv tretten fjorten femten seksten
sytten atten nitten tjue tyve tretti tredve førti femti seksti sytti åtti nitti hundre tusen million
millioner halv halvt halve halvannen halvannet
tjueen tjueto tjuetre tjuefire tjuefem tjueseks tjuesju tjuesyv tjueåtte tjueni
første tredje fjerde femte sjette sjuende syvende åttende niende tiende ellevte tolvte

# Auxiliary verbs
er var være vært ha har hadde hatt bli blir ble blitt få får fikk fått
må måtte måttet skal skulle kan kunne kunnet vil ville bør burde

# Common adjectives
aktuell aktuelt aktuelle bra brukt brukte defekt defekte dårlig dårlige ekstra eksisterende enkel
enkelt enkle eventuell eventuelt eventuelle ferdig ferdige flere fleste forrige full fullt fulle
følgende gal galt gale gammel gammelt gamle gjeldende god godt gode godkjent godkjente hel helt hele
høy høyt høye høyere kald kaldt kalde klar klart klare korrekt korrekte lang langt lange lav lavt lave
lavere liten lita lite lille små lukket lukkede løs løst løse mange manglende manuell manuelt manuelle
mulig mulige neste normal normalt normale ny nytt nye nødvendig nødvendige ok ren rent rene riktig
riktige samtlige sist siste skadet skadede skadd skadde slitt slitte stengt stengte stor stort store
større mindre tom tomt tomme tung tungt tunge tørr tørt tørre ukjent ukjente vanlig vanlige varm
varmt viktig viktige våt vått våte ødelagt ødelagte åpen åpent
høyre venstre indre ytre øvre nedre fremre bakre øverste nederste
blå blått grønn grønt grønne gul gult gule hvit hvitt hvite rød rødt røde svart svarte

# Common adverbs
aldri allerede alltid altså automatisk bare bort ca cirka daglig delvis der deretter derfor direkte
dit ellers enda ennå fortsatt forsiktig fram frem først ganske grundig heller her hit hvor hvordan
hvorfor igjen ikke inne ja jevnlig kanskje kun likevel litt mer mest minst mye månedlig ned nede nei
nesten nok nå nøye ofte også oppe raskt sakte sammen samtidig senere snarest snart straks svært
tidligere tilbake ukentlig umiddelbart ute veldig videre visuelt årlig

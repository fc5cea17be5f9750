# word; kind; linking letter; meaning

# Endings. In a meaning, … stands for the noun.
en; ending; ; the …
et; ending; ; the …
a; ending; ; the …
er; ending; ; …s
ene; ending; ; the …s
ens; ending; ; the …'s
ets; ending; ; the …'s

# Equipment
aktuator; noun; ; actuator
alarm; noun; ; alarm
anker; noun; ; anchor
anlegg; noun; s; plant
apparat; noun; ; device
batteri; noun; ; battery
blokk; noun; ; block
bolt; noun; ; bolt
brems; noun; e; brake
brenner; noun; ; burner
bryter; noun; ; switch
del; noun; ; part
detektor; noun; ; detector
dyse; noun; ; nozzle
dør; noun; ; door
fakkel; noun; ; flare
filter; noun; ; filter
flens; noun; ; flange
generator; noun; ; generator
giver; noun; ; transmitter
hode; noun; ; head
hus; noun; ; housing
instrument; noun; ; instrument
kabel; noun; ; cable
kammer; noun; ; chamber
kanal; noun; ; duct
kjøler; noun; ; cooler
knapp; noun; ; button
kobling; noun; s; coupling
kompressor; noun; ; compressor
kran; noun; ; crane
krok; noun; ; hook
krone; noun; ; bit
kule; noun; ; ball
lager; noun; ; bearing
ledning; noun; s; line
linje; noun; ; line
luke; noun; ; hatch
lys; noun; ; light
lås; noun; e; lock
maskin; noun; ; machine
motor; noun; ; motor
mutter; noun; ; nut
måler; noun; ; gauge
nøkkel; noun; ; key
pakning; noun; s; gasket
panel; noun; ; panel
plugg; noun; ; plug
pumpe; noun; ; pump
rør; noun; ; pipe
sensor; noun; ; sensor
separator; noun; ; separator
sikring; noun; s; fuse
skap; noun; ; cabinet
skrue; noun; ; screw
slange; noun; ; hose
spjeld; noun; ; damper
starter; noun; ; starter
stopper; noun; ; stopper
streng; noun; ; string
stropp; noun; ; sling
system; noun; ; system
tank; noun; ; tank
tavle; noun; ; switchboard
tetning; noun; s; seal
turbin; noun; ; turbine
utstyr; noun; s; equipment
veksler; noun; ; exchanger
ventil; noun; ; valve
verktøy; noun; ; tool
vifte; noun; ; fan
vinsj; noun; ; winch

# The platform and its people
ansvarlig; noun; ; person in charge
arbeider; noun; ; worker
brønn; noun; ; well
bunn; noun; ; bottom
båt; noun; ; boat
dag; noun; ; day
dekk; noun; s; deck
fartøy; noun; ; vessel
felt; noun; ; field
gang; noun; ; corridor
hav; noun; ; sea
helikopter; noun; ; helicopter
industri; noun; ; industry
jul; noun; e; Christmas
lag; noun; ; team
leder; noun; ; leader
leverandør; noun; ; supplier
mann; noun; ; man
natt; noun; ; night
ombud; noun; ; representative
område; noun; ; area
operatør; noun; ; operator
plattform; noun; ; platform
rigg; noun; ; rig
rom; noun; ; room
sjef; noun; ; chief
sjø; noun; ; sea
skift; noun; ; shift
skip; noun; s; ship
stasjon; noun; s; station
stillas; noun; ; scaffolding
tekniker; noun; ; technician
tre; noun; ; tree
tårn; noun; ; tower
utgang; noun; s; exit
vakt; noun; ; watch
vei; noun; ; route

# What flows, and what's measured
avløp; noun; s; drain
brann; noun; ; fire
damp; noun; ; steam
diesel; noun; ; diesel
fat; noun; ; drum
flaske; noun; ; bottle
gass; noun; ; gas
hydraulikk; noun; ; hydraulics
innløp; noun; s; inlet
kasse; noun; ; box
luft; noun; ; air
moment; noun; ; torque
nivå; noun; ; level
olje; noun; ; oil
røyk; noun; ; smoke
sett; noun; ; set
slam; noun; ; mud
spenning; noun; s; voltage
strøm; noun; ; current
støy; noun; ; noise
stål; noun; ; steel
temperatur; noun; ; temperature
trykk; noun; ; pressure
utløp; noun; s; outlet
vann; noun; ; water
varme; noun; ; heat
vibrasjon; noun; s; vibration
væske; noun; ; fluid

# Work and its papers
analyse; noun; ; analysis
arbeid; noun; s; work
avlastning; noun; s; relief
avstengning; noun; s; shutdown
avvik; noun; s; deviation
behandling; noun; s; treatment
beskyttelse; noun; s; protection
boring; noun; s; drilling
deteksjon; noun; s; detection
drift; noun; s; operation
feil; noun; ; fault
forsyning; noun; s; supply
funksjon; noun; s; function
havari; noun; ; breakdown
injeksjon; noun; s; injection
inspeksjon; noun; s; inspection
isolering; noun; s; isolation
jobb; noun; ; job
kalibrering; noun; s; calibration
kontroll; noun; ; control
korrosjon; noun; s; corrosion
kvalitet; noun; s; quality
last; noun; e; load
lekkasje; noun; ; leak
liste; noun; ; list
logg; noun; ; log
løft; noun; e; lift
melding; noun; s; notice
møte; noun; ; meeting
måling; noun; s; measurement
operasjon; noun; s; operation
oppstart; noun; s; start-up
ordre; noun; ; order
overvåking; noun; s; monitoring
plan; noun; ; plan
produksjon; noun; s; production
program; noun; ; program
prosedyre; noun; ; procedure
prosess; noun; ; process
prøve; noun; ; sample
rapport; noun; ; report
regulering; noun; s; regulation
resultat; noun; ; result
retur; noun; ; return
sertifikat; noun; ; certificate
skjema; noun; ; form
slag; noun; ; stroke
stans; noun; ; halt
start; noun; ; start
stopp; noun; ; stop
styring; noun; s; control
sveis; noun; e; weld
søm; noun; ; seam
test; noun; ; test
tillatelse; noun; s; permit
utblåsning; noun; s; blowout
vedlikehold; noun; s; maintenance
ventilasjon; noun; s; ventilation

# Safety
beredskap; noun; s; preparedness
brille; noun; ; goggle
drakt; noun; ; suit
eksplosjon; noun; s; explosion
evakuering; noun; s; evacuation
fall; noun; ; fall
fare; noun; ; danger
hanske; noun; ; glove
hjelm; noun; ; helmet
hørsel; noun; s; hearing
liv; noun; ; life
miljø; noun; ; environment
overlevelse; noun; s; survival
redning; noun; s; rescue
risiko; noun; ; risk
rømning; noun; s; escape
sele; noun; ; harness
sikkerhet; noun; s; safety
sko; noun; ; shoe
slukker; noun; ; extinguisher
slukning; noun; s; extinguishing
vern; noun; e; protection
vest; noun; ; vest
vurdering; noun; s; assessment
øvelse; noun; s; exercise

# Compounds that mean more than their pieces, or link in a way of their own
arbeidsgiver; noun; ; employer
brannvann; noun; s; firewater
brønnhode; noun; ; wellhead
dagsrapport; noun; ; daily report
fallsikring; noun; s; fall protection
fastnøkkel; noun; ; open-ended spanner
frifall; noun; ; free fall
havbunn; noun; s; seabed
høyspenning; noun; s; high voltage
høytrykk; noun; s; high pressure
juletre; noun; ; wellhead valve tree
lavtrykk; noun; s; low pressure
livbåt; noun; ; lifeboat
momentnøkkel; noun; ; torque wrench
oljeindustri; noun; ; oil industry
reservedel; noun; s; spare part
sjekkliste; noun; ; checklist
sjøvann; noun; s; seawater
skiftenøkkel; noun; ; adjustable wrench
startknapp; noun; ; start button
stigerør; noun; s; riser
tilbakemelding; noun; s; feedback
tilbakeslag; noun; s; backflow
tilbakeslagsventil; noun; ; check valve
tomgang; noun; s; idling
trykkavlastning; noun; s; pressure relief
trykkmåler; noun; ; pressure gauge
trykknapp; noun; ; push button
verneombud; noun; ; safety representative

# Front pieces
bore; front; ; drilling
hjelpe; front; ; auxiliary
hoved; front; ; main
høyspent; front; ; high-voltage
kjøle; front; ; cooling
løfte; front; ; lifting
måle; front; ; measuring
nød; front; ; emergency
reserve; front; ; spare
skifte; front; ; changing
smøre; front; ; lubricating
stenge; front; ; shut-off
stige; front; ; rising
styre; front; ; steering

# Abbreviations
BOP; abbreviation; ; blowout preventer
CO2; abbreviation; ; carbon dioxide
ESD; abbreviation; ; emergency shutdown
EX; abbreviation; ; explosion-proof
H2S; abbreviation; ; hydrogen sulfide
HMS; abbreviation; ; health, safety and environment
HVAC; abbreviation; ; heating and ventilation
MOB; abbreviation; ; man overboard
PSD; abbreviation; ; process shutdown
PSV; abbreviation; ; pressure safety
ROV; abbreviation; ; remotely operated vehicle
SJA; abbreviation; ; safe job analysis
UPS; abbreviation; ; backup power

# Adjectives
brannfarlig; adjective; ; flammable
farlig; adjective; ; dangerous
fast; adjective; ; stuck
feil; adjective; ; wrong
fri; adjective; ; free
fritt; adjective; ; free
gassfri; adjective; ; gas-free
høy; adjective; ; high
kritisk; adjective; ; critical
lav; adjective; ; low
røykfritt; adjective; ; smoke-free
sikker; adjective; ; safe
tett; adjective; ; tight
tilbake; adjective; ; back
tom; adjective; ; empty
vanntett; adjective; ; waterproof

# Commands and infinitives
bore; command; ; drill
bruk; command; ; use
bytt; command; ; replace
del; command; ; share
demonter; command; ; remove
fyll; command; ; fill
hold; command; ; keep
kalibrer; command; ; calibrate
kontroller; command; ; check
laste; command; ; load
logg; command; ; log
lukk; command; ; close
løft; command; ; lift
løfte; command; ; lift
lås; command; ; lock
låse; command; ; lock
meld; command; ; report
monter; command; ; install
måle; command; ; measure
oppdater; command; ; update
prøve; command; ; try
pumpe; command; ; pump
rengjør; command; ; clean
røyk; command; ; smoke
sett; command; ; put
sjekk; command; ; check
skift; command; ; change
skifte; command; ; change
smøre; command; ; lubricate
stans; command; ; halt
start; command; ; start
steng; command; ; close
stenge; command; ; close
stopp; command; ; stop
styre; command; ; steer
sveis; command; ; weld
sveise; command; ; weld
test; command; ; test
trykk; command; ; press
utfør; command; ; carry out
varme; command; ; heat
åpne; command; ; open

# Verbs that look like nouns
arbeider; verb; ; works
brenner; verb; ; burns
faller; verb; ; falls
feiler; verb; ; fails
kjøler; verb; ; cools
lager; verb; ; makes
leder; verb; ; leads
løfter; verb; ; lifts
måler; verb; ; measures
skifter; verb; ; changes
stanser; verb; ; halts
starter; verb; ; starts
stopper; verb; ; stops
tester; verb; ; tests

# Amounts
del; amount; ; number
fat; amount; ; drum
flaske; amount; ; bottle
kasse; amount; ; box
sett; amount; ; set

# Plain words
feilet; plain; ; failed
fritt; plain; ; freely
kontrollert; plain; ; checked
logget; plain; ; logged
løftet; plain; ; lifted
skiftet; plain; ; changed
stanset; plain; ; halted
startet; plain; ; started
stoppet; plain; ; stopped
sveiset; plain; ; welded
testet; plain; ; tested
umiddelbart; plain; ; immediately

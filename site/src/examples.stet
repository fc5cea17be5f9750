// Texts to try the page on. The first is what a new visitor sees.

const work_order_text = """
  Arbeids ordre 48213, hoved dekk

  Bytt sikkerhets ventil 21-PSV-1034 på høytrykksseparatoren.
  Steng ESD ventil 21-XV-2210 og kontroller trykk kammer.
  Test ventil før sjøvannsløftepumpen settes i drift.
  Før resultatet inn i drifts og vedlikeholds plan.

  Jobben krever arbeid tillatelse. Varsle kontrollrommet før
  nødavstengningssystemet kobles ut.
  """

const shift_log_text = """
  NATT SKIFT, PROSESS OMRÅDE

  02:10 H2S ALARM VED 23-KA-001. GASS SENSOR ER KALIBRERT.
  03:40 BRANN PUMPE STARTER IKKE. BYTT START BATTERI.
  04:15 GENERATOR 80-EG-001A GÅR PÅ TOM GANG.
  05:30 BYTTET INNLØPS OG UTLØPS VENTIL PÅ SMØREOLJEKJØLEREN.
  """

const safety_notice_text = """
  Sikkerhets melding til alle i olje og gass industrien

  Røyk fritt område rundt helikopterdekket.
  Bruk verne briller, hørsel vern og fallsikringsutstyr.
  Sjekk liste for livbåtøvelsen ligger hos verne ombudet.
  Overlevelsesdraktene henger ved frifallivbåten.
  """

pub table Example | title: Str                | text: Str {
  work_order      | "A work order"            | work_order_text
  shift_log       | "A shift log in capitals" | shift_log_text
  safety_notice   | "A safety notice"         | safety_notice_text
}

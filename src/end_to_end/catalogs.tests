// A catalog with lifelike names, for the tests in this folder.

pub const leipzig = """
  office town-hall
    name: Bürgerbüro
    address: Musterstraße 1
  office bank
    name: Bank
    address: Musterstraße 1
  office translator
    name: Übersetzungsbüro
    address: Musterstraße 1
  office insurer
    name: Krankenkasse
    address: Musterstraße 1
  office immigration
    name: Ausländerbehörde
    address: Musterstraße 1
  office jobcenter
    name: Jobcenter
    address: Musterstraße 1
  paper passport
    for: each person
    name: Reisepass
  paper photo
    for: each person
    name: Passfoto
  paper birth-certificate
    for: each person
    name: Geburtsurkunde
  paper landlord-letter
    for: household
    name: Wohnungsgeberbestätigung
  paper registration
    for: household
    name: Meldebestätigung
  paper tax-id
    for: each person
    name: Steuer-ID
  paper account
    for: household
    name: Kontobestätigung
  paper birth-translation
    for: each person
    name: Übersetzung der Geburtsurkunde
  paper insurance
    for: each person
    name: Versicherungsnachweis
  paper interim-permit
    for: each person
    name: Fiktionsbescheinigung
  paper permit-letter
    for: each person
    name: Abholbrief
  paper permit
    for: each person
    name: Aufenthaltstitel
  paper benefit-notice
    for: household
    name: Leistungsbescheid
  procedure register
    office: town-hall
    for: household
    name: Wohnsitz anmelden
    needs: show passport, surrender landlord-letter
    gives: registration
    posts: tax-id
  procedure open-account
    office: bank
    for: household
    name: Konto eröffnen
    needs: show passport, show registration
    gives: account
  procedure translate-birth
    office: translator
    for: each person
    name: Geburtsurkunde übersetzen lassen
    needs: show birth-certificate
    gives: birth-translation
  procedure insure
    office: insurer
    for: each person
    name: Krankenversicherung beantragen
    needs: show registration, surrender photo
    gives: insurance
  procedure apply-permit
    office: immigration
    for: each person
    name: Aufenthaltstitel beantragen
    needs: show passport, show registration, surrender 2 photo
    gives: interim-permit
    posts: permit-letter
  procedure collect-permit
    office: immigration
    for: each person
    name: Aufenthaltstitel abholen
    needs: show permit-letter, surrender interim-permit
    gives: permit
  procedure apply-benefits
    office: jobcenter
    for: household
    name: Grundsicherung beantragen
    needs: show permit or show interim-permit
    needs: show registration
    posts: benefit-notice
  """

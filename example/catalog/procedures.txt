# A sample that shows the format. No office has confirmed these requirements.

procedure rent
  office: vermietung
  for: household
  only with: an adult
  name: Wohnung mieten
  name en: Rent a flat
  name ar: استئجار شقة
  needs from each adult: show passport or show arrival-certificate
  needs: show account
  gives: landlord-confirmation

procedure register
  office: buergerbuero
  for: household
  name: Wohnsitz anmelden
  name en: Register your address
  name ar: تسجيل عنوان السكن
  about: Melden Sie alle an, die mit Ihnen wohnen.
  about en: Register everyone who lives with you.
  about ar: سجّلوا كل من يسكن معكم.
  needs: show passport or show arrival-certificate
  needs: surrender landlord-confirmation or surrender shelter-confirmation
  gives: registration
  posts: tax-id

procedure open-account
  office: bank
  for: household
  only with: an adult
  name: Konto eröffnen
  name en: Open a bank account
  name ar: فتح حساب بنكي
  about: Fragen Sie nach einem Basiskonto.
  about en: Ask for a basic account (Basiskonto).
  about ar: اسألوا عن الحساب الأساسي.
  needs from each adult: show passport or show arrival-certificate
  needs: show registration
  gives: account

procedure take-photos
  office: fotostudio
  for: each person
  name: Passfotos machen lassen
  name en: Have passport photos taken
  name ar: التقاط صور شخصية
  gives: 4 photo

procedure translate-birth
  office: uebersetzung
  for: each person
  name: Geburtsurkunde übersetzen lassen
  name en: Have the birth certificate translated
  name ar: ترجمة شهادة الميلاد
  needs: show birth-certificate
  gives: birth-translation

procedure insure
  office: krankenkasse
  for: each person
  name: Krankenversicherung beantragen
  name en: Apply for health insurance
  name ar: طلب التأمين الصحي
  needs: show registration, surrender photo
  gives: insurance

procedure apply-permit
  office: auslaenderbehoerde
  for: each person
  name: Aufenthaltstitel beantragen
  name en: Apply for a residence permit
  name ar: طلب تصريح الإقامة
  about: Kommen Sie persönlich. Es werden Fingerabdrücke genommen.
  about en: Come in person. Fingerprints are taken.
  about ar: احضروا شخصياً. سيتم أخذ البصمات.
  needs: show passport or show arrival-certificate
  needs: show registration, show insurance, surrender photo
  gives: interim-permit
  posts: permit-letter

procedure collect-permit
  office: auslaenderbehoerde
  for: each person
  name: Aufenthaltstitel abholen
  name en: Collect the residence permit
  name ar: استلام تصريح الإقامة
  needs: show permit-letter, surrender interim-permit
  gives: permit

procedure apply-benefits
  office: jobcenter
  for: household
  name: Grundsicherung beantragen
  name en: Apply for basic benefits
  name ar: طلب المعونة الأساسية
  needs: show permit or show interim-permit
  needs: show registration, show account
  posts: benefit-notice

procedure apply-child-benefit
  office: familienkasse
  for: household
  only with: an adult, a child
  name: Kindergeld beantragen
  name en: Apply for child benefit
  name ar: طلب إعانة الأطفال
  needs: show tax-id, show account
  needs from each adult: show permit
  needs from each child: show birth-translation
  posts: child-benefit

paper passport
  for: each person
  name: Reisepass
  name en: Passport
  name ar: جواز السفر

paper arrival-certificate
  for: each person
  name: Ankunftsnachweis
  name en: Proof of arrival
  name ar: إثبات الوصول

paper birth-certificate
  for: each person
  name: Geburtsurkunde
  name en: Birth certificate
  name ar: شهادة الميلاد

paper birth-translation
  for: each person
  name: Beglaubigte Übersetzung der Geburtsurkunde
  name en: Certified translation of the birth certificate
  name ar: ترجمة مصدّقة لشهادة الميلاد

paper photo
  for: each person
  name: Biometrisches Passfoto
  name en: Biometric passport photo
  name ar: صورة شخصية بيومترية

paper landlord-confirmation
  for: household
  name: Wohnungsgeberbestätigung
  name en: Landlord's confirmation
  name ar: تأكيد السكن من المؤجّر

paper shelter-confirmation
  for: household
  name: Bescheinigung der Unterkunft
  name en: Confirmation from the shelter
  name ar: تأكيد من مركز الإيواء

paper registration
  for: household
  name: Meldebestätigung
  name en: Certificate of registration
  name ar: شهادة تسجيل السكن

paper tax-id
  for: each person
  name: Steuer-Identifikationsnummer
  name en: Tax number
  name ar: الرقم الضريبي

paper account
  for: household
  name: Kontobestätigung
  name en: Proof of a bank account
  name ar: إثبات الحساب البنكي

paper insurance
  for: each person
  name: Mitgliedsbescheinigung der Krankenkasse
  name en: Proof of health insurance
  name ar: إثبات التأمين الصحي

paper interim-permit
  for: each person
  name: Fiktionsbescheinigung
  name en: Interim residence certificate
  name ar: شهادة الإقامة المؤقتة

paper permit-letter
  for: each person
  name: Abholbrief
  name en: Collection letter
  name ar: رسالة الاستلام

paper permit
  for: each person
  name: Aufenthaltstitel
  name en: Residence permit
  name ar: تصريح الإقامة

paper benefit-notice
  for: household
  name: Leistungsbescheid
  name en: Notice of benefits
  name ar: قرار المعونة

paper child-benefit
  for: household
  name: Kindergeldbescheid
  name en: Notice of child benefit
  name ar: قرار إعانة الأطفال

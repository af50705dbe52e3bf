# A sample. The addresses are made up.

office buergerbuero
  name: Bürgerbüro
  name en: Citizens' office
  name ar: مكتب خدمات المواطنين
  address: Musterstraße 1, 04109 Leipzig
  about: Bitte vorher einen Termin buchen.
  about en: Please book an appointment first.
  about ar: يرجى حجز موعد مسبقاً.

office auslaenderbehoerde
  name: Ausländerbehörde
  name en: Immigration office
  name ar: دائرة الأجانب
  address: Musterstraße 2, 04109 Leipzig

office jobcenter
  name: Jobcenter
  name en: Job centre
  name ar: مركز العمل (جوب سنتر)
  address: Musterstraße 3, 04109 Leipzig

office familienkasse
  name: Familienkasse
  name en: Family benefits office
  name ar: صندوق الأسرة
  address: Musterstraße 4, 04109 Leipzig

office krankenkasse
  name: Krankenkasse
  name en: Health insurer
  name ar: شركة التأمين الصحي
  address: Musterstraße 5, 04109 Leipzig

office bank
  name: Bank
  name en: Bank
  name ar: البنك
  address: Musterstraße 6, 04109 Leipzig

office vermietung
  name: Wohnungsgesellschaft
  name en: Housing company
  name ar: شركة الإسكان
  address: Musterstraße 7, 04109 Leipzig

office fotostudio
  name: Fotostudio
  name en: Photo studio
  name ar: استوديو التصوير
  address: Musterstraße 8, 04109 Leipzig

office uebersetzung
  name: Übersetzungsbüro
  name en: Translation agency
  name ar: مكتب الترجمة
  address: Musterstraße 9, 04109 Leipzig

household Familie Haddad
  language: ar
  holds: shelter-confirmation
  wants: permit, benefit-notice, child-benefit

adult Amal Haddad
  holds: passport, 2 photo

adult Karim Haddad
  holds: arrival-certificate

child Omar Haddad
  holds: passport, birth-certificate

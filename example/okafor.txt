# With no confirmation from a shelter, the flat, the registration and the account each need another.
household Ngozi Okafor
  language: en

adult Ngozi Okafor
  holds: passport, birth-certificate
  wants: insurance, birth-translation

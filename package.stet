stet 56 sha384:658c0ceddce032c2ec93ad0d6c2df790ca35b82e3f3ce2910de0543e517042ed50e513aa28f6096ac7d51be6bb79e9c1

// The sites that the page may load from or send to. It checks each address against this as it runs (stet doc NEEDS, Pages).
limits site
  may connect to self

  // A form can't skip the check by passing its change off as a whole register.
  only site/src/screens/backups may use site/src/desk.replace_all

  // Every other change gets a review, if it affects any object.
  only site/src/forms/booking_form, site/src/screens/exhibition_page may use site/src/changes.make
  only site/src/forms/review may use site/src/changes.save

ui site/

stet 55 sha384:26ddffcae810c9e652173bd82c143449b901fbec22662ef3d37be99e9c436ea6b13803723d2f2c6d0cbd96cded67af8a

// All that this program may access. If its code needs more, stet check says what to add.
limits src/main.stet
  may run nothing
  // Few modules can get at the scales or the verdict. view.show's claims say when a screen does.
  only src/audit, src/methods may use src/depot.Depot.weigh
  only src/audit may use src/depot.Depot.losses
  only src/desk may use src/cases.deal, src/audit.Audit.weigh, src/audit.Audit.accuse
  only src/solution may use src/audit.Audit.method_weighings
  only src/view, src/walkthrough may use src/desk.Desk.weigh
  only src/dialogs, src/walkthrough may use src/desk.Desk.accuse
  only src/walkthrough may use src/audit.Audit.method
  nobody may use src/walkthrough.play, src/walkthrough.replay

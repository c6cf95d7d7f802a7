stet 55 sha384:26ddffcae810c9e652173bd82c143449b901fbec22662ef3d37be99e9c436ea6b13803723d2f2c6d0cbd96cded67af8a

// The client's files can only be read. Either folder may be a link to somewhere else.
limits src/main.stet
  may read sources
  may edit audit

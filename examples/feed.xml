<?xml version="1.0" encoding="UTF-8"?>
<feed xmlns="urn:hotels" xmlns:geo="urn:geo" xml:lang="en">
  <country code="FR" xml:lang="fr">
    <city name="Nice">
      <hotel id="1"><name>Hôtel du Parc</name><geo:lat>43.7</geo:lat></hotel>
      <!-- Closed for the winter: <hotel id="2"/> -->
      <hotel id="3"><name>Bed & Breakfast</name></hotel>
    </city>
  </country>
  <country code="IE">
    <city name="Cork">
      <hotel id="4"><name>The Unfinis
      <hotel id="5"><about><![CDATA[We write </hotel> on our towels.]]></about></hotel>
    </city>
  </country>
</feed>

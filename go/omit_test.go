package feedsplit

import (
	"encoding/hex"
	"errors"
	"testing"
)

func TestCheckpointFromBeforeOmit(t *testing.T) {
	const feed = `<feed><name/><cities xml:lang="fr"><hotels><hotel/><hotel/></hotels></cities></feed>`
	saved, err := hex.DecodeString("85da2314a86eb058bdd3cb82ad426dc7183358333c666565643e3c6e616d652f3e" +
		"3c63697469657320786d6c3a6c616e673d226672223e3c686f74656c733e3c686f74656c2f3ea303784c64bc88be" +
		"e0463c666565643ec0a108e0563c63697469657320786d6c3a6c616e673d226672223ec0a108e0483c686f74656c" +
		"733ec053afe045686f74656c843128da4e6a97c2aa604061446e616d65830664e19a1da0a106df30784c9f60f461" +
		"38affcfa446e616d65e00006a1039f60f461c6b40006473c6e616d652f3e07183360291fd26b")
	must(t, err)

	options := omitting("cities", "hotels")
	options.Carry = []string{"name"}
	rest, err := importFeed(options, saved, feed)
	second := document(51, 59, `<feed><name/><cities xml:lang="fr"><hotel/></cities></feed>`)
	must(t, errors.Join(err, isOneBatch(rest, []Document{second})))
}

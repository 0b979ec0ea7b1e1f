package feedsplit

import (
	"os"
	"os/exec"
	"path/filepath"
	"strings"
	"testing"
)

func TestProgramInReadme(t *testing.T) {
	project, err := filepath.Abs("..")
	must(t, err)
	readme, err := os.ReadFile(filepath.Join(project, "README.md"))
	must(t, err)

	rest := string(readme)
	nextBlock := func(language string) (block string) {
		_, after, found := strings.Cut(rest, "```"+language+"\n")
		if !found {
			t.Fatalf("README.md lacks a %s block", language)
		}
		block, rest, _ = strings.Cut(after, "```")
		return block
	}
	program, commands, wanted := nextBlock("go"), nextBlock("sh"), nextBlock("text")

	shell := exec.Command("sh", "-c", commands)
	shell.Dir, shell.Env = t.TempDir(), append(os.Environ(), "FEEDSPLIT="+project)
	must(t, os.WriteFile(filepath.Join(shell.Dir, "main.go"), []byte(program), 0o644))

	// Go's own messages come first.
	if output, err := shell.CombinedOutput(); err != nil || !strings.HasSuffix(string(output), wanted) {
		t.Errorf("%v\n%s", err, output)
	}
}

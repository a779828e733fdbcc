// Randomgame SEED FOLDER writes a module of random structs and literals, for test/random.sh. Its
// test prints them all. It shares no code with padtrim, and doesn't use go/types.
package main

import (
	_ "embed"
	"fmt"
	"math/rand/v2"
	"os"
	"path/filepath"
	"strconv"
	"strings"
)

// A package's structs store those of the one before, so the last are nested this deep.
const packages, structsPerPackage = 4, 60

//go:embed base/base.go
var base string

// A kind is a type, and a literal of it that has # wherever a number goes.
type kind struct{ name, value string }

// Most take a bare number, so a literal with its values in the wrong fields often still compiles.
var plainKinds = []kind{
	{"int8", "#"}, {"uint8", "#"}, {"int16", "#"}, {"int32", "#"}, {"int64", "#"}, {"int", "#"},
	{"float64", "#"}, {"complex64", "#"}, {"complex128", "#"}, {"any", "#"}, {"bool", "# < 50"},
	{"string", `"#"`}, {"[3]byte", "[3]byte{#}"}, {"[]int", "[]int{#}"}, {"struct{}", "struct{}{}"},
	{"[0]int64", "[0]int64{}"}, {"atomic.Int64", "atomic.Int64{}"}, {"int8", "box.Next()"},
}

// In these, $T stands for a struct and $V for its values, in braces.
var holderKinds = []kind{
	{"$T", "$T$V"}, {"$T", "$T$V"}, {"[2]$T", "[2]$T{$V}"}, {"[2][3]$T", "[2][3]$T{1: {$V}}"},
	{"[0]$T", "[0]$T{}"}, {"*$T", "&$T$V"}, {"[]$T", "[]$T{$V}"},
	{"box.Box[$T]", "box.Box[$T]{true, $T$V}"},
	{"struct{ A bool; V $T }", "struct{ A bool; V $T }{true, $T$V}"},
}

var literalForms = []string{
	"$T$V", "&$T$V", "[]$T{$V}", "[...]*$T{$V}", "map[*$T]$T{$V: $V}", "[][]$T{{$V}}",
	"func() any { type second $T; return second$V }()",
	"func() any { type alias = $T; return alias$V }()",
	"func() any { type row []$T; return row{$V} }()",
	"func() any { if v := ($T$V); true { return v }; return nil }()",
}

var rng *rand.Rand

func pick[T any](choices []T) T { return choices[rng.IntN(len(choices))] }

// A declared struct has the values for a literal by position, and for one by name.
type declared struct{ name, positional, keyed string }

func (d declared) fill(form string) string {
	values := d.positional
	if rng.IntN(5) == 0 {
		values = d.keyed
	}
	return strings.NewReplacer("$T", d.name, "$V", values).Replace(form)
}

// A field's name ends with its group, as in F3g1.
func randomStruct(name string, inner []declared) (body string, d declared) {
	var positional, keyed []string
	for at := range rng.IntN(9) {
		k, names, mark := pick(plainKinds), []string{fmt.Sprint("F", at)}, ""
		if len(inner) > 0 && rng.IntN(4) == 0 {
			holder, stored := pick(holderKinds), pick(inner)
			k = kind{stored.fill(holder.name), stored.fill(holder.value)}
		}
		switch rng.IntN(8) {
		case 0, 1:
			group := pick([]string{"g0", "g1"})
			names[0], mark = names[0]+group, " //padtrim:together "+group
		case 2:
			names = []string{fmt.Sprint("Fag", 2+at), fmt.Sprint("Fbg", 2+at)}
		}
		line := strings.Join(names, ", ") + " " + k.name + mark
		if at == 1 && len(inner) > 0 && rng.IntN(6) == 0 {
			embedded := pick(inner)
			line, k.value, names = embedded.name, embedded.fill("$T$V"), strings.Split(embedded.name, ".")[1:]
		}
		body += line + "\n"
		for _, field := range names {
			positional, keyed = append(positional, k.value), append(keyed, field+": "+k.value)
		}
	}
	for _, mark := range []string{"//padtrim:together g0", "//padtrim:together g1"} {
		if strings.Count(body, mark) == 1 { // A group needs two lines.
			body = strings.Replace(body, mark, "", 1)
		}
	}
	return body, declared{name, "{" + strings.Join(positional, ", ") + "}", "{" + strings.Join(keyed, ", ") + "}"}
}

func randomLiterals(structs []declared) string {
	code := ""
	for _, d := range structs {
		literal := d.fill(pick(literalForms))
		if rng.IntN(8) == 0 {
			function := fmt.Sprint("make", rng.Uint64())
			code += d.fill("func " + function + "[P $T]() P { return P$V }\n")
			literal = d.fill(function + "[$T]()")
		}
		code += fmt.Sprintf("var _ = base.Value(%q, %s)\n", d.name, literal)
	}
	return code
}

// header begins a file that can use the first `count` packages.
func header(name string, count int, more ...string) string {
	imports, uses := append(more, "sync/atomic", "game/box"), "var _ box.Box[atomic.Int64]\n"
	for number := range count {
		imports = append(imports, fmt.Sprint("game/p", number))
		uses += fmt.Sprintf("var _ p%d.S0\n", number)
	}
	return fmt.Sprintf("package %s\nimport (\"%s\")\n%s", name, strings.Join(imports, `"; "`), uses)
}

// randomPackage returns the declarations of p<number>, and the lines that print their layouts.
func randomPackage(number int, inner []declared) (code, prints string, structs []declared) {
	code = header(fmt.Sprint("p", number), number)
	for at := range structsPerPackage {
		body, d := randomStruct(fmt.Sprintf("p%d.S%d", number, at), inner)
		if rng.IntN(10) == 0 {
			code += "//padtrim:fixed\n"
			prints += d.fill("var _ = base.Fixed[$T]()\n")
		}
		code += fmt.Sprintf("type S%d struct {\n%s}\nvar S%dValue = S%d%s\n", at, body, at, at, d.positional)
		prints += d.fill("var _, _ = base.Type[$T](), base.Value(`$T`, &$TValue)\n")
		structs = append(structs, d)
	}
	return code, prints, structs
}

const box = `package box
type Box[T any] struct { Full bool; V T }
var calls int8
// Next shows the order in which a literal's values are worked out.
func Next() int8 { calls++; return calls }
`

func main() {
	seed, err := strconv.ParseUint(os.Args[1], 10, 64)
	check(err)
	rng = rand.New(rand.NewPCG(seed, 0))
	write("go.mod", "module game\ngo 1.24\n")
	write("base/base.go", base)
	write("box/box.go", box)

	var all, inner []declared
	allPrints := ""
	for number := range packages {
		code, prints, structs := randomPackage(number, inner)
		write(fmt.Sprintf("p%d/types.go", number), code)
		all, inner, allPrints = append(all, structs...), structs, allPrints+prints
	}

	// Each instance is listed as %T prints it, and is made only inside base.Boxes.
	counts := "type,count\n"
	for at, d := range all {
		counts += d.name + ",#\n"
		if at%2 == 0 {
			allPrints += d.fill("var _ = base.Boxes[$T]()\n")
			counts += d.fill("box.Box[game/$T],#\nbox.Box[[3]game/box.Box[game/$T]],#\nbox.Box[[]*game/$T],#\n")
		}
	}
	write("game.go", header("game", packages, "game/base")+allPrints+randomLiterals(all))
	write("inside_test.go", header("game", packages, "game/base")+randomLiterals(all))
	write("outside_test.go", header("game_test", packages, "game/base")+randomLiterals(all))
	write("live.csv", counts)
}

// write puts a random number in place of each #.
func write(name, text string) {
	parts := strings.Split(text, "#")
	for at := range len(parts) - 1 {
		parts[at] += strconv.Itoa(rng.IntN(100))
	}
	path := filepath.Join(os.Args[2], name)
	check(os.MkdirAll(filepath.Dir(path), 0o755))
	check(os.WriteFile(path, []byte(strings.Join(parts, "")), 0o644))
}

func check(err error) {
	if err != nil {
		panic(err)
	}
}

package gosource

import (
	"go/ast"
	"go/token"
)

// A nodePath has the nodes from a file down to one of them.
type nodePath []ast.Node

// inspectPaths reuses the path, so visit mustn't keep it.
func inspectPaths(file *ast.File, visit func(nodePath)) {
	var path nodePath
	ast.Inspect(file, func(node ast.Node) bool {
		if node == nil {
			path = path.parent()
		} else {
			path = append(path, node)
			visit(path)
		}
		return true
	})
}

func (path nodePath) node() ast.Node { return path[len(path)-1] }

func (path nodePath) parent() nodePath { return path[:len(path)-1] }

// isOperand is true of the x in (x), s.x, x[i], x[i:], x.(T), *x and &x.
func (path nodePath) isOperand() bool {
	switch parent := path.parent().node().(type) {
	case *ast.ParenExpr, *ast.StarExpr, *ast.TypeAssertExpr:
		return true
	case *ast.SelectorExpr:
		return parent.Sel == path.node()
	case *ast.IndexExpr:
		return parent.X == path.node()
	case *ast.IndexListExpr:
		return parent.X == path.node()
	case *ast.SliceExpr:
		return parent.X == path.node()
	case *ast.UnaryExpr:
		return parent.Op == token.AND
	}
	return false
}

// outermost returns the path to the whole of an expression such as &s.x[i], given that to its x.
func (path nodePath) outermost() nodePath {
	for path.isOperand() {
		path = path.parent()
	}
	return path
}

// isCalled is true if a function is called where it's written, and isn't used as a value.
func (path nodePath) isCalled() bool {
	path = path.outermost()
	call, ok := path.parent().node().(*ast.CallExpr)
	return ok && call.Fun == path.node()
}

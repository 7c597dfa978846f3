// The resources that haven't been removed yet.

part of deletion

type Graph { nodes: Map<Id, Node> = Map() }

type Node { name: Text, holds: Set<Text> }

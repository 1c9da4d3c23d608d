// Shows a supply tree as an outline: one whose branches open and close, and a copy for paper. That
// copy is always as the outline first opens, with every blend and no lots.
import extra/tree_view { Item }
import ../../share/weights { in_grams }
import ./levels { levels_below }
import ./supply { Branch }

pub view Outline(tree: Branch) {
  live batch = item_of(tree)

  <tree_view.Tree
    class="supply-outline screen-only"
    style.--levels="{levels_below(@batch, item => item.children[..])}"
    items={[@batch]}
    label="Supply outline"
  />
  <PaperOutline batch={@batch}/>
}

// A blend can be in the tree twice, so an item's id is its whole path.
pub fn item_of(branch: Branch, parent_id: Str = "") -> Item {
  detail = in_grams(branch.grams)
  match branch.node {
    :blend(tag) => {
      id: Text = "{parent_id}/{tag.number}"
      children = branch.children.map(child => item_of(child, id))
      Item { id, label: tag.title(), detail, children, starts_open: true }
    }
    :supply(supply) => {
      id: Text = "{parent_id}/{supply.supplier.id()}"
      children = supply.lots.map(lot => Item {
        id: "{id}/{lot.label}",
        label: lot.label,
        detail: in_grams(lot.grams),
      })

      Item { id, label: supply.title(), detail, children }
    }
  }
}

// A tree_view prints only 10,000 rows, and a tree can have five times that.
pub view PaperOutline(batch: Item) {
  <div class="paper-outline paper-only">
    for i, row in rows_at_first(batch, 0) key i {
      <p class.made={row.is_open} style.--depth="{row.depth}">
        <span>{row.label}</span>" {row.detail}"
      </p>
    }
  </div>
}

data Row { depth: Int, label: Text, detail: Text, is_open: Bool }

fn rows_at_first(item: Item, depth: Int) -> List<Row> {
  row = Row { depth, label: item.label, detail: item.detail, is_open: item.starts_open }
  if not row.is_open { return [row] }
  [row] + item.children.flat_map(child => rows_at_first(child, depth + 1))
}

// Why `reviews_for` raises each concern, and no others.
part of work

proof fn gathers_each_concern(
  current: [Notice],
  catalog: Catalog,
  versions: Map<Text, Int>,
  raised: [Review],
) {
  require current.all_distinct(notice => notice), have_one_revision_each(current)
  require every id: Text {
    (versions.get(id) else 0) == current.count(each => each.id == id)
  }

  require every notice in current {
    reviews_of(notice, catalog, versions.get(notice.id) != 1) returns _
  }

  require raised
    == current.flat_map(notice => reviews_of(notice, catalog, versions.get(notice.id) != 1))

  claim are_reviews_for(raised, current, catalog)

  prove every notice in current { (versions.get(notice.id) != 1) == has_rival(notice, current) }
  prove every notice in current {
    every review in reviews_of(notice, catalog, versions.get(notice.id) != 1) { raised.has(review) }
  }

  prove every notice in current {
    every concern: Concern {
      is_raised(notice, concern, reviews_of(notice, catalog, versions.get(notice.id) != 1))
        == has_concern(notice, concern, current, catalog)
    }
  }
}

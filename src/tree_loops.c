// The old way to choose loops. It grows a spanning tree over each connected part of the survey,
// paying no heed to lengths. Each link that's left over makes a loop with the tree's path
// between its marks, however far that wanders.
#include "stet.h"

enum { NO_LINK = -1 };

typedef struct {
  IntList links;  // the links that touch this mark
  bool is_reached;
  int64_t depth;
  int64_t up;  // the link that leads toward the root, or NO_LINK at a root
} Mark;

static int64_t other_end(Ends ends, int64_t mark) { return ends.from == mark ? ends.to : ends.from; }

// Grows a tree from the root, breadth first. The queue has room for every mark.
static void grow_tree(Mark *marks, const Ends *ends, int64_t root, int64_t *queue) {
  size_t head = 0, tail = 0;
  marks[root].is_reached = true;
  marks[root].up = NO_LINK;
  queue[tail++] = root;

  while (head < tail) {
    int64_t at = queue[head++];
    for (size_t i = 0; i < marks[at].links.size; i++) {
      int64_t link = marks[at].links.data[i];
      int64_t next = other_end(ends[link], at);
      if (marks[next].is_reached) continue;
      marks[next].is_reached = true;
      marks[next].depth = marks[at].depth + 1;
      marks[next].up = link;
      queue[tail++] = next;
    }
  }
}

// Crosses the link, climbs the tree to where the two marks' branches meet, and comes back down.
// `descent` has room for every mark.
static Route close_loop(const Mark *marks, const Ends *ends, int64_t link, int64_t *descent) {
  Route route = {.start = ends[link].from};
  stet_push(&route.links, link);

  int64_t ahead = ends[link].to, behind = ends[link].from;
  size_t descent_size = 0;
  while (ahead != behind) {
    if (marks[ahead].depth >= marks[behind].depth) {
      stet_push(&route.links, marks[ahead].up);
      ahead = other_end(ends[marks[ahead].up], ahead);
    } else {
      descent[descent_size++] = marks[behind].up;
      behind = other_end(ends[marks[behind].up], behind);
    }
  }

  while (descent_size > 0) stet_push(&route.links, descent[--descent_size]);
  return route;
}

static RouteList tree_loops_from_tree(int64_t mark_count, int64_t first_root, EndsList links) {
  const Ends *ends = links.data;
  int64_t link_count = (int64_t)links.size;
  Mark *marks = stet_allocate(mark_count * sizeof *marks);
  int64_t *scratch = stet_allocate(mark_count * sizeof *scratch);

  for (int64_t link = 0; link < link_count; link++) {
    stet_push(&marks[ends[link].from].links, link);
    stet_push(&marks[ends[link].to].links, link);
  }

  grow_tree(marks, ends, first_root, scratch);
  for (int64_t root = 0; root < mark_count; root++) {
    if (!marks[root].is_reached) grow_tree(marks, ends, root, scratch);
  }

  RouteList routes = {0};
  for (int64_t link = 0; link < link_count; link++) {
    bool is_in_tree = marks[ends[link].from].up == link || marks[ends[link].to].up == link;
    if (!is_in_tree) stet_push(&routes, close_loop(marks, ends, link, scratch));
  }

  return routes;
}

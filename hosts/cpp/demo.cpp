// Prints a diary of two days in the first flat.

#include <cstdio>

#include "first_flat.hpp"

namespace {

constexpr std::int64_t start = 8 * hour;

void print_line(std::int64_t time, const std::string &line) {
  int seconds = static_cast<int>(start + time);
  std::printf("day %u %02u:%02u  %s\n", seconds / day + 1, seconds % day / hour,
              seconds % hour / minute, line.c_str());
}

// A game would call this once a frame, and start an animation for each event.
void play(housemates::Home &home, std::uint32_t seconds) {
  for (const auto &event : home.advance(seconds)) {
    if (event.action.kind != housemates_Action_walk) print_line(event.time, home.explain(event));
  }
}

}  // namespace

int main() {
  FirstFlat flat;
  auto &home = flat.home;
  play(home, 20 * minute);

  print_line(home.time(), "* Last night's party catches up with Ben.");
  auto needs = home.status(flat.ben)->needs;
  home.set_needs(flat.ben, {needs.hunger, 900, needs.loneliness});
  play(home, 2 * day - 20 * minute);

  for (const auto &item : home.items()) {
    print_line(home.time(), "Still at the " + flat.objects[item.at].name + ": " +
                                std::string(housemates::view(item.name)));
  }
}

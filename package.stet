stet 55 sha384:26ddffcae810c9e652173bd82c143449b901fbec22662ef3d37be99e9c436ea6b13803723d2f2c6d0cbd96cded67af8a

// All that this program may access.
limits src/main.stet
  may listen on ($HOST or 127.0.0.1):($PORT or 8080)
  may read $BACKUP_SENT
  // `including` lets an operator link a subfolder to another disk, which they name in MORE_DATA.
  may edit ($DATA or data) including $MORE_DATA

  // Readers never see who is suspected. Only the running counts and the ranking read the discounts,
  // and what they and src/groups give out beyond an order needs a moderator. src/main is listed
  // because opening the store builds the indexes, and it then fills the running counts.
  only src/cleanup, src/main, src/moderation, src/openings, src/previews, src/ranking, src/running_counts, src/scans, src/state, src/verdicts may use src/groups.stet
  only src/front_page, src/previews may use src/ranking.stet
  only src/main, src/ranking, src/state may use src/running_counts.stet
  only src/ranking may use src/groups.Groups.weigh, src/running_counts.RunningCounts.best, src/running_counts.RunningCounts.get
  only src/running_counts may use src/groups.Groups.owner, src/groups.Groups.marked_voters, src/groups.Groups.changed_marks
  only src/state may use src/groups.Groups.take_cast_votes
  only src/scans may use src/groups.Groups.to_collect, src/groups.Groups.collect
  only src/scans may use src/groups.Groups.is_news, src/rings.stet, src/pile_ons.stet
  nobody may use saved_state.Tx.skip_proof

# This table sorts the kernel routines in which threads sleep into kinds of wait.
#
# Each line has a kind, a routine's name and, after a #, a remark that the profile prints with it.
# The kinds are disk, pipe, lock, parking, timer, child, network and unknown.
# A name that isn't here is unknown.
# Leave off the suffix that a compiler adds to a name, such as .isra.0.
# Names differ between versions of Linux, so several lines may be about the same wait.

disk     folio_wait_bit
disk     folio_wait_bit_common
disk     folio_wait_writeback
disk     __folio_lock
disk     __folio_lock_killable
disk     wait_on_page_bit
disk     wait_on_page_bit_common
disk     wait_on_page_writeback
disk     __lock_page
disk     __lock_page_killable
disk     __lock_page_or_retry
disk     filemap_fault
disk     filemap_update_page
disk     io_schedule
disk     blk_io_schedule
disk     blk_mq_get_tag
disk     blk_execute_rq
disk     rq_qos_wait
disk     submit_bio_wait
disk     submit_dio_bio_wait
disk     iomap_dio_rw
disk     __iomap_dio_rw
disk     __wait_on_buffer
disk     __lock_buffer
disk     __sync_dirty_buffer
disk     sync_mapping_buffers
disk     mmb_sync
disk     balance_dirty_pages
disk     wb_wait_for_completion
disk     jbd2_log_wait_commit
disk     wait_transaction_locked
disk     do_get_write_access
disk     xlog_wait_on_iclog
disk     xlog_cil_force_seq
disk     xfs_buf_iowait
disk     btrfs_sync_log
disk     btrfs_commit_transaction
disk     btrfs_start_ordered_extent
disk     wait_for_commit
disk     nfs_wait_on_request           # a network disk
disk     rpc_wait_bit_killable         # a network disk

pipe     anon_pipe_read                # for something to read
pipe     anon_pipe_write               # for room to write
pipe     pipe_read                     # for something to read
pipe     pipe_write                    # for room to write
pipe     fifo_pipe_read                # for something to read
pipe     fifo_pipe_write               # for room to write
pipe     pipe_wait_readable            # for something to read
pipe     pipe_wait_writable            # for room to write
pipe     pipe_wait
pipe     wait_for_partner              # for the other end to be opened
pipe     fifo_open                     # for the other end to be opened

lock     locks_lock_inode_wait         # on a file
lock     flock_lock_inode_wait         # on a file
lock     fcntl_setlk                   # on a file
lock     do_lock_file_wait             # on a file
lock     do_semtimedop                 # a semaphore
lock     __do_semtimedop               # a semaphore
lock     rwsem_down_read_slowpath      # in the kernel
lock     rwsem_down_write_slowpath     # in the kernel

# A parking place is a lock in which threads also wait to be given work. A thread that stays in
# one may be set aside as spare. One that waits for any other lock never is.
parking  __futex_wait                  # for another thread, or a timeout
parking  futex_do_wait                 # for another thread, or a timeout
parking  futex_wait                    # for another thread, or a timeout
parking  futex_wait_queue              # for another thread, or a timeout
parking  futex_wait_queue_me           # for another thread, or a timeout

timer    hrtimer_nanosleep
timer    do_nanosleep
timer    alarmtimer_do_nsleep
timer    timerfd_read
timer    timerfd_read_iter

child    do_wait
child    kernel_wait4
child    kernel_clone                  # to start
child    _do_fork                      # to start
child    wait_for_vfork_done           # to start
child    sigsuspend                    # a signal, which is how shells wait for a child
child    __sigsuspend                  # a signal, which is how shells wait for a child

# These names don't say which of the kinds the wait is, if any.
unknown  wait_woken                    # often the network or a terminal
unknown  sk_wait_data                  # the network
unknown  sk_stream_wait_memory         # the network
unknown  inet_csk_accept               # the network
unknown  __inet_stream_connect         # the network
unknown  __skb_wait_for_more_packets   # the network or a local socket
unknown  unix_stream_read_generic      # a local socket
unknown  unix_stream_data_wait         # a local socket
unknown  do_poll                       # any of several sockets, pipes or timeouts
unknown  do_sys_poll                   # any of several sockets, pipes or timeouts
unknown  do_select                     # any of several sockets, pipes or timeouts
unknown  poll_schedule_timeout         # any of several sockets, pipes or timeouts
unknown  ep_poll                       # any of several sockets, pipes or timeouts
unknown  do_epoll_wait                 # any of several sockets, pipes or timeouts
